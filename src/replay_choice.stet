// Which of a league's matches is replayed.
import ./race { Race }
import ./village { Pair }

// Reversals decide, and then having a splash. A record that's only equaled stays with the match
// that set it, when the victim had less reason to know better.
pub fn is_finer(a: Race, b: Race) -> Bool {
  claim if a.reversals.size > b.reversals.size { result }
  claim if a.reversals.size < b.reversals.size { not result }

  (a.reversals.size, a.splashes() > 0) > (b.reversals.size, b.splashes() > 0)
}

pub fn finest_of(races: [Race]) -> Race {
  require not races.is_empty()
  claim races.has(result)
  claim every ridden in races { ridden.reversals.size <= result.reversals.size }

  var best = 0
  for index, ridden in races {
    if is_finer(ridden, races[best]) { best = index }
  }

  races[best]
}

pub fn return_match_of(ridden: Race, races: [Race]) -> Race {
  claim races.has(result)
  claim result.pupils.gate == ridden.pupils.shed and result.pupils.shed == ridden.pupils.gate

  swapped = Pair { gate: ridden.pupils.shed, shed: ridden.pupils.gate }
  races.first_where(other => other.pupils == swapped) else panic("every pair rides both ways")
}
