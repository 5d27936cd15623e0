// The match retold as lettered incidents, one for each reversal.
import ./page_safe
import ./race { Race }
import ./village { Start, Turning }

// How a rider came to take the right branch.
pub type Guide = memory | signpost

pub type Deed =
  | overtaking(Guide)
  | trick(seconds_cranked: Int, foiled_by: Guide?)
  | ducking(splash_second: Int)

// `rider` is the one who overtakes, plays the trick or gets wet. The lead changed at `second`.
pub data Incident { letter: Text, second: Int, turning: Turning, rider: Start, deed: Deed }

pub fn incidents(ridden: Race) -> List<Incident> {
  List.filled_by(ridden.reversals.size, index => incident(ridden, index))
}

fn incident(ridden: Race, index: Int) -> Incident {
  second = ridden.reversals[index]
  old_leader: Start = if index % 2 == 0 { :gate } else { :shed }
  new_leader = old_leader.other()
  displaced = ridden.rider(old_leader, second).cyclist
  turning = village.next_turning(displaced.yard) else panic("the lead only changes at a turning")
  guide: Guide = if ridden.evening.known.at(new_leader).has(turning) { :memory } else { :signpost }

  (rider, deed): (Start, Deed) = match displaced.doing {
    :groping => (new_leader, :overtaking(guide))
    :luring | :cranking => {
      has_worked = splash_second(ridden, new_leader, turning) is not none
      foiled_by = if has_worked { none } else { some(guide) }
      (old_leader, :trick(seconds_cranked(ridden, old_leader, turning), foiled_by))
    }
    :misled | :wet(_) => {
      splash = splash_second(ridden, old_leader, turning) else panic("a slipway ends in the pond")
      (old_leader, :ducking(splash))
    }
    :riding | :following | :returning => panic("nobody overtakes a leader who is on the way home")
  }

  Incident { letter: "{Char(u8(65 + index))}", second, turning, rider, deed }
}

fn splash_second(ridden: Race, start: Start, turning: Turning) -> Int? {
  ridden.frames.find_where(frame => {
    frame.at(start).cyclist.is_wet() and frame.at(start).cyclist.yard == turning.yard
  })
}

fn seconds_cranked(ridden: Race, start: Start, turning: Turning) -> Int {
  ridden.frames.count(frame => {
    frame.at(start).cyclist.doing is :cranking and frame.at(start).cyclist.yard == turning.yard
  })
}

// This rider has been ducked by this rival, and by this second no longer follows them. Having been
// ducked isn't enough, since one who would still follow may reach the signpost anyway, by luck.
fn has_seen_this_before(ridden: Race, start: Start, second: Int) -> Bool {
  memory = ridden.rider(start, second).memory
  memory.duckings_suffered > 0 and not ridden.pupils.at(start).habit.trusts(memory)
}

pub fn Incident.sentence(self, ridden: Race) -> Text {
  name = page_safe.rider_name(ridden, @rider)
  other = page_safe.rider_name(ridden, @rider.other())
  match @deed {
    :overtaking(:memory) => "{name} knows the way, and passes {other}, who does not."
    :overtaking(:signpost) => "Both are lost, but {name} dismounts farther on."
    :trick(_, foiled_by) => {
      sequel = match foiled_by {
        none => ""
        some(:memory) => " {other} knows the way, and rides by."
        some(:signpost) if has_seen_this_before(ridden, @rider.other(), @second) =>
          " {other}, who has seen this before, consults the signpost."
        some(:signpost) => " {other} consults the signpost."
      }

      "{name} gives up the lead, to stand by the pond and turn the pedals by hand.{sequel}"
    }
    :ducking(_) => "{name} follows the dots past {other}, and enters the water."
  }
}

// How the match ended, as in "Tim won by 3 yards".
pub fn outcome(ridden: Race) -> Text {
  winner = ridden.winner() else return "it was a dead heat"
  margin = ridden.winning_yards().with_noun("yard", "yards")
  "{page_safe.rider_name(ridden, winner)} won by {margin}"
}
