import ./samples
import ./village { Turning }

fn is_worn(color: Str, ridden: Race) -> Bool {
  draw(ridden).svg.text().contains("<g stroke='{color}'>")
}

test "the jumper is the trickster's color, or gray if there's none" {
  expect is_worn(layout.color_of(:gate).fill, samples.brian_ducked())
  expect is_worn(layout.color_of(:shed).fill, samples.staged(:tim, [], :cyril, Turning.all))
  expect is_worn(faint_ink, samples.staged(:tim, [], :wendy, Turning.all))
}
