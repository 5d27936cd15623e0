import ./samples

const five_seconds = Replay { shown_at_ms: [1, 2, 3, 4, 5], total_ms: 10, still_second: 3 }

expect five_seconds.track(["a", "a", "a", "b", "b"])
  == Track { key_times: "0;0.30000;0.40000;1", values: "a;a;b;b" }

expect five_seconds.track(["a", "b", "b", "b", "c"])
  == Track { key_times: "0;0.10000;0.20000;0.40000;0.50000;1", values: "a;a;b;b;c;c" }

test "a viewer that can't animate shows the deception" {
  ridden = samples.brian_ducked()
  frame = ridden.frames[Replay(ridden).still_second]
  expect frame.gate.cyclist.doing == :cranking and frame.shed.cyclist.doing == :misled
  expect five_seconds.turning([0.0, 1.0, 2.0, 3.0, 4.0], "")
    .text()
    .starts_with("<g transform='rotate(3)'>")
}

test "each different line is written once" {
  said = five_seconds.saying(["dry", "dry", "wet", "wet", "dry"], 100).into_text()
  expect said.count("<text>") == 2
  expect said.contains("values='1;1;0;0;1;1'/><text>dry</text>")
}

test "if one line is too wide, they're all set smaller" {
  said = five_seconds.saying(["dry", "dry", "WWWWWWWW", "dry", "dry"], 100).into_text()
  expect said.count("<tspan font-size='13'>") == 2
}
