// Which of a league's matches is replayed.
import ./league_rules as rules
import ./race { Race }
import ./village { Pair }

// The finest of the matches so far, and its return match. No others have to be kept.
pub type BestSoFar { pair: (Race, Race)?, pub readonly matches: ProofOnly<List<Race>> }
  claim (@pair is none) == @matches.is_empty()
  claim if @pair is some((finest, its_return)) {
    rules.is_finest(finest, @matches) and rules.is_return_match(its_return, finest, @matches)
  }

pub fn BestSoFar.new() -> BestSoFar {
  claim result.matches.is_empty()

  BestSoFar { pair: none, matches: proof_only([]) }
}

// `races` are all of one evening's matches, so that each has its return match among them.
pub fn BestSoFar.consider(edit self, races: [Race]) {
  proved require every ridden in races { ridden.evening == races[0].evening }
  claim @matches == old @matches + races

  candidate = finest_of(races)
  @matches = proof_only(@matches + races)
  if @pair is some((finest, _)) and not is_finer(candidate, finest) { return }
  @pair = (candidate, return_match_of(candidate, races))
}

pub fn BestSoFar.into_pair(take self) -> (Race, Race) {
  claim rules.is_finest(result.0, old @matches)
  claim rules.is_return_match(result.1, result.0, old @matches)

  @pair else panic("a league has at least one evening")
}

// Reversals decide, and then having a splash. A record that's only equaled stays with the match
// that set it, when the victim had less reason to know better.
fn is_finer(a: Race, b: Race) -> Bool {
  claim if a.reversals.size > b.reversals.size { result }
  claim if a.reversals.size < b.reversals.size { not result }

  (a.reversals.size, a.splashes() > 0) > (b.reversals.size, b.splashes() > 0)
}

fn finest_of(races: [Race]) -> Race {
  require not races.is_empty()
  claim races.has(result)
  claim every ridden in races { ridden.reversals.size <= result.reversals.size }

  var best = 0
  for index, ridden in races {
    if is_finer(ridden, races[best]) { best = index }
  }

  races[best]
}

fn return_match_of(ridden: Race, races: [Race]) -> Race {
  claim races.has(result)
  claim result.pupils.gate == ridden.pupils.shed and result.pupils.shed == ridden.pupils.gate

  swapped = Pair { gate: ridden.pupils.shed, shed: ridden.pupils.gate }
  races.first_where(other => other.pupils == swapped) else panic("every pair rides both ways")
}
