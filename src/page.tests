import ./register { usual_class }
import ./samples

test "the introduction says who knew what" {
  ridden = samples.staged(:tim, [:bull_gate], :wendy, [:church_corner, :last_resort])
  expect setting(League { ..league.hold(usual_class, 1, 2), finest: ridden })
    == "On evening 1, nobody could see beyond 28 yards. "
      + "Trusting Tim (mustard) set off from the school gate, knowing only Bull Gate. "
      + "Wary Wendy (teal) set off from the bike shed, 14 yards behind, knowing only Church Corner and Last Resort. "
      + "The lead changed hands twice, which none of the league’s 112 matches bettered, "
      + "and Tim won by 14 yards."
}

test "any match makes a page" (sample: samples.AnyRace) {
  set_time_limit(120s)
  page = render(League { ..one_evening, finest: sample.ride() })
  expect not page.contains("NaN") and not page.contains("about:invalid")
}

const one_evening = league.hold(usual_class, 1, 1)
