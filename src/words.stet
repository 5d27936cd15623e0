// Numbers and lists, as a sentence needs them.

pub fn times(count: Int) -> Text {
  require count > 0  // A sentence about what never happened needs other words.

  match count {
    1 => "once"
    2 => "twice"
    else => "{count.with_commas()} times"
  }
}

pub fn listed(items: [Text]) -> Text {
  require not items.is_empty()

  last = items.size - 1
  if last == 0 { items[0] } else { "{items[..last].join(", ")} and {items[last]}" }
}

expect [1, 2, 1200].map(count => times(count)) == ["once", "twice", "1,200 times"]
expect listed(["a"]) == "a" and listed(["a", "b", "c"]) == "a, b and c"
