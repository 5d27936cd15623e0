// Rides every evening that could be dealt, and checks the key's account of each match against its
// frames. Some turns of events come up once in a million matches, which generated tests don't
// reach.
import /src/cyclist { Doing }
import /src/habits { Memory }
import /src/race { Race }
import /src/register { Pupil, Regular }
import /src/story { Guide, Incident }
import /src/village { Evening, Pair, Start, Turning }

// One who follows, one who tricks, one who does both and one who does neither. At any one pond,
// each of the others behaves like one of these.
const steady_pupils: List<Pupil> =
  [Regular.tim, Regular.cyril, Regular.roderick, Regular.wendy].map(it => it.pupil())

fn choices_of(count: Int, turnings: [Turning]) -> List<List<Turning>> {
  if count == 0 { return [[]] }

  var choices = List<List<Turning>>()
  for index, first in turnings {
    for rest in choices_of(count - 1, turnings[index + 1..]) { choices.push([first] + rest) }
  }

  choices
}

fn does_at(ridden: Race, start: Start, turning: Turning, is_it: fn(Doing) -> Bool) -> Bool {
  ridden.frames.any(frame => {
    me = frame.at(start).cyclist
    me.yard == turning.yard and is_it(me.doing)
  })
}

fn is_guided_by(ridden: Race, start: Start, turning: Turning, guide: Guide) -> Bool {
  has_groped = does_at(ridden, start, turning, doing => doing is :groping)
  match guide {
    :memory => ridden.evening.known.at(start).has(turning) and not has_groped
    :signpost => has_groped
  }
}

fn is_true(incident: Incident, ridden: Race) -> Bool {
  (rider, other, turning) = (incident.rider, incident.rider.other(), incident.turning)
  match incident.deed {
    :overtaking(guide) => is_guided_by(ridden, rider, turning, guide)
      and not ridden.evening.known.at(other).has(turning)
    :trick(_, foiled_by) => does_at(ridden, rider, turning, doing => doing is :cranking)
      and does_at(ridden, other, turning, doing => doing is :wet(_)) == (foiled_by is none)
      and (foiled_by.map(guide => is_guided_by(ridden, other, turning, guide)) else true)
    :ducking(second) => ridden.rider(rider, second).cyclist.is_wet()
      and not ridden.rider(rider, second - 1).cyclist.is_wet()
      and ridden.rider(rider, second).cyclist.yard == turning.yard
  }
}

fn is_truly_told(ridden: Race) -> Bool {
  incidents = story.incidents(ridden)
  incidents.size <= 26  // There's a letter for each.
    and incidents.all(incident => is_true(incident, ridden))
    and Start.all.all(start => {
      tricks = incidents.count(it => it.rider == start and it.deed is :trick(_, _))
      duckings = incidents.count(it => it.rider == start and it.deed is :ducking(_))
      tricks == ridden.memory_afterward(start).tricks_tried and duckings == ridden.duckings(start)
    })
}

fn main() -> u8 {
  knowledge = choices_of(village.turnings_known, Turning.all)
  strangers = Pair { gate: Memory {}, shed: Memory {} }
  var count = 0
  for visibility_yards in village.thickest_fog_yards..=village.thinnest_fog_yards {
    for gate_knows in knowledge {
      for shed_knows in knowledge {
        known = Pair { gate: copy gate_knows, shed: copy shed_knows }
        evening = Evening { number: 1, visibility_yards, known }
        for gate in steady_pupils {
          for shed in steady_pupils {
            count += 1
            if is_truly_told(race.ride(evening, Pair { gate, shed }, strangers)) { continue }

            Console.print(
              "The key is wrong for {gate.whole_name} and {shed.whole_name} on {evening}"
            )
            return 1
          }
        }
      }
    }
  }

  Console.print("{count} matches")
  0
}
