// Plays a match on a loop, with SVG's own animation. Both figures share one Replay, so they keep
// time.
import markup
import ./race { Race, Rider }
import ./survey { Point }
import ./typeface
import ./village { Pair }

const pause_at_start_ms = 1200
const pause_at_end_ms = 3000

pub type Replay {
  shown_at_ms: List<Int>,  // when the loop reaches each second of the match
  total_ms: Int,
  still_second: Int,  // what's shown on paper, or by a viewer that can't animate
}

pub fn Replay.new(ridden: Race) -> Replay {
  var shown_at_ms = List<Int>(), now_ms = pause_at_start_ms
  for frame in ridden.frames {
    shown_at_ms.push(now_ms)
    now_ms += showing_ms(frame)
  }

  still_second = ridden.frames.find_where(
    frame => is_fooling(frame.gate, frame.shed) or is_fooling(frame.shed, frame.gate)
  ) else 0
  Replay { shown_at_ms, total_ms: now_ms + pause_at_end_ms, still_second }
}

fn is_fooling(trickster: Rider, follower: Rider) -> Bool {
  trickster.cyclist.doing is :cranking and follower.cyclist.doing is :misled
}

// The lanes go by quickly, and the business at the pond in slow motion.
fn showing_ms(frame: Pair<Rider>) -> Int {
  doings = [frame.gate.cyclist.doing, frame.shed.cyclist.doing]
  if doings.any(doing => doing is :cranking | :misled) { return 700 }
  if doings.any(doing => doing is :luring | :wet(_)) { 450 } else { 220 }
}

// SVG's keyTimes and values, for something that has one value at each second of the match.
data Track { key_times: Text, values: Text }

// A value that's the same as those on both sides of it is left out.
fn Replay.track(self, values: [Text]) -> Track {
  require values.size == @shown_at_ms.size

  last = values.size - 1
  var key_times = "0", kept = values[0]
  for second, value in values {
    if value == values[max(second - 1, 0)] and value == values[min(second + 1, last)] { continue }
    key_times.add(";{(F64(@shown_at_ms[second]) / F64(@total_ms)).to_fixed(5)}")
    kept.add(";{value}")
  }

  Track { key_times: key_times + ";1", values: "{kept};{values[last]}" }
}

// Each of these takes a value for every second, and wraps `content` in a group that goes through
// them.
pub fn Replay.moving(self, places: [Point], content: Html) -> Html {
  @transforming("translate", places.map(at => survey.coordinates(at)), content)
}

pub fn Replay.turning(self, degrees: [F64], content: Html) -> Html {
  @transforming("rotate", degrees.map(angle => angle.to_fixed(0)), content)
}

pub fn Replay.scaling(self, factors: [F64], content: Html) -> Html {
  @transforming("scale", factors.map(factor => factor.to_fixed(1)), content)
}

pub fn Replay.fading(self, opacities: [F64], content: Html) -> Html {
  @with_opacity("linear", opacities.map(opacity => opacity.to_fixed(2)), content)
}

pub fn Replay.showing(self, is_shown: [Bool], content: Html) -> Html {
  if not is_shown.has(true) { return "" }
  @with_opacity("discrete", is_shown.map(shown => if shown { "1" } else { "0" }), content)
}

fn Replay.transforming(self, kind: Str, values: [Text], content: Html) -> Html {
  animation = @animation("animateTransform attributeName='transform' type='{kind}'", values)
  "<g transform='{kind}({values[@still_second]})'>{animation}{content}</g>\n"
}

fn Replay.with_opacity(self, mode: Str, values: [Text], content: Html) -> Html {
  animation = @animation("animate attributeName='opacity' calcMode='{mode}'", values)
  "<g opacity='{values[@still_second]}'>{animation}{content}</g>\n"
}

// Html won't fill in an animation's attributes, so this element isn't escaped. That's safe as long
// as the public methods above take only numbers.
fn Replay.animation(self, opening: Str, values: [Text]) -> Html {
  track = @track(values)
  timing = "dur='{@total_ms}ms' repeatCount='indefinite' keyTimes='{track.key_times}'"
  markup.any_html("<{opening} {timing} values='{track.values}'/>")
}

// One line of text at the origin, which changes as the match goes on. If any is wider than `room`,
// they're all set smaller.
pub fn Replay.saying(self, lines: [Text], room: Int) -> Html {
  different = Set.of(lines).keys()
  size = different.filter_map(line => typeface.smaller_size(line, room, 16)).min()
  Html.join(different.map(line => {
    @showing(lines.map(other => other == line), "<text>{typeface.set(line, size)}</text>")
  }))
}
