import ./league { lowest_place }
import ./register { usual_class }
import ./samples { one_evening }

test "the introduction says who knew what" {
  ridden = samples.staged(:tim, [:bull_gate], :wendy, [:church_corner, :last_resort])
  expect setting(League { ..league.hold(usual_class, 1, 2), finest: ridden })
    == "On evening 1, nobody could see beyond 28 yards. "
      + "Trusting Tim (mustard) set off from the school gate, knowing only Bull Gate. "
      + "Wary Wendy (teal) set off from the bike shed, 14 yards behind, knowing only Church Corner and Last Resort. "
      + "The lead changed hands twice, which none of the league’s 112 matches bettered, "
      + "and Tim won by 14 yards."
}

test "any match makes a page" (sample: samples.AnyRace) {
  set_time_limit(120s)
  page = render(League { ..one_evening, finest: sample.ride() }, lowest_place)
  expect not page.contains("NaN") and not page.contains("about:invalid")
}

test "a replay with no change of lead says so, and has no key" {
  season = league.hold(samples.class_of([("Zed", :wendy), ("Amy", :wendy)]), 1, 1)
  expect setting(season).contains(
    "The lead never changed hands, in this or any other of the league’s 2 matches, and Zed won by"
  )
  expect not render(season, lowest_place).contains("Key to the arrows")
  expect render(one_evening, lowest_place).contains("Key to the arrows")
}

test "no class's page says \"0 times\", or \"he\" or \"she\"" (
  habits: samples.FewHabits,
  seed: Int,
) {
  set_time_limit(120s)
  page = render(league.hold(samples.class_with(habits), seed, 1), lowest_place).lower_ascii()
  words = page.split_in(ascii_set(" \n<>.,?")).filter(word => not word.is_empty())
  expect not words.join(" ").contains(" 0 times")
  expect not words.any(word => word is "he" | "she" | "him" | "her" | "his" | "hers")
}
