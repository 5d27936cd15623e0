// Matches for the tests of several modules.
import ./habits { Memory, Pupil }
import ./race { Race }
import ./village { Evening, Pair, Start, Turning }

// A first meeting, on an evening when each rider knows just the given turnings.
pub fn staged(gate: Pupil, gate_knows: [Turning], shed: Pupil, shed_knows: [Turning]) -> Race {
  known = Pair { gate: copy gate_knows, shed: copy shed_knows }
  evening = Evening { number: 1, visibility_yards: 28, known }
  race.ride(evening, Pair { gate, shed }, Pair { gate: Memory {}, shed: Memory {} })
}

// Cyril knows the way and Brian doesn't, so Brian goes in at the first pond.
pub fn brian_ducked() -> Race { staged(:cyril, Turning.all, :brian, []) }

// Cyril tries the trick on Wendy, who knows the way and never sees him again.
pub fn trick_wasted() -> Race {
  staged(:cyril, [:church_corner, :mallard_end], :wendy, Turning.all)
}

// How often a rider went in, counted from the frames and not from anyone's memory.
pub fn splashes(ridden: Race, start: Start) -> Int {
  ridden.frames.count(frame => frame.at(start).cyclist.doing == :wet(4))
}

type Count = Int where 0 <= it <= 6

pub data Past { suffered: Count, given: Count, failed: Count, since: Count }

fn Past.memory(self) -> Memory {
  Memory {
    duckings_suffered: @suffered,
    duckings_given: @given,
    tricks_tried: @given + @failed,
    matches_since_ducked: @since,
  }
}

// Any match that a league could hold, for a test to take as a generated parameter.
pub data AnyRace { seed: Int, pupils: Pair<Pupil>, pasts: Pair<Past> }

pub fn AnyRace.ride(self) -> Race {
  race.ride(Evening(@seed, 1), @pupils, village.pair_of(start => @pasts.at(start).memory()))
}
