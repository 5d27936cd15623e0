// How a pupil decides what to do at a turning. A decision is made from a Habit, a View and a Memory
// alone: nothing here is told which turning it is, or who or where the rival really is.
import ./village { Side }

// The N of a habit.
pub const min_count = 1
pub const max_count = 99

pub type Count = Int where min_count <= it <= max_count

// Every habit concerns the present rival only.
pub type Following =
  | always
  | never
  | until(duckings: Count)
  | sulks(matches: Count)  // for the rest of the match with a ducking, and this many more
  | quits                  // while the rival has been ducked at least as often

pub type Tricking =
  | always
  | never
  | after(duckings: Count)
  | spare(failures: Count)  // until the failures outnumber the successes by this many
  | quits                   // until the rival has been ducked at least as often

pub data Habit { follows: Following, tricks: Tricking }

// What one pupil remembers of one rival, from all their matches so far.
pub data Memory {
  duckings_suffered: Size = 0,
  duckings_given: Size = 0,
  tricks_tried: Size = 0,
  matches_since_ducked: Size = 0,  // It's 0 for the rest of the match in which that happened.
}

pub fn Habit.trusts(self, memory: Memory) -> Bool {
  match @follows {
    :always => true
    :never => false
    :until(duckings) => memory.duckings_suffered < duckings
    :sulks(matches) => memory.duckings_suffered == 0 or memory.matches_since_ducked > matches
    :quits => memory.duckings_suffered <= memory.duckings_given
  }
}

pub fn Habit.would_trick(self, memory: Memory) -> Bool {
  match @tricks {
    :always => true
    :never => false
    :after(duckings) => memory.duckings_suffered >= duckings
    :spare(failures) =>
      memory.tricks_tried - memory.duckings_given < memory.duckings_given + failures
    :quits => memory.duckings_suffered > memory.duckings_given
  }
}

// What a rider knows of the next turning, from memory or from its signpost.
pub data Directions { homeward: Side, has_pond: Bool }

// Two amber dots. They have a `branch` if they're beyond the next turning.
pub data Reflectors { yards: Int, branch: Side?, are_bobbing: Bool }

// All that a rider can tell of the world in one second.
pub data View {
  directions: Directions? = none,
  reflectors: Reflectors? = none,
  sees_lamp_behind: Bool = false,
}

pub type Choice = ride(Side) | lure(Side) | follow(Side) | grope

pub fn Habit.choose(self, memory: Memory, view: View) -> Choice {
  // Only a rider who is lost follows or gropes, and only bobbing dots are followed.
  claim (result is :follow(_) | :grope) == (view.directions is none)
  claim if result is :follow(side) {
    view.reflectors is some(dots) and dots.are_bobbing and dots.branch == side
  }

  // The trick takes a known pond and a suspected follower.
  claim if result is :lure(side) {
    view.sees_lamp_behind
      and view.directions is some(known)
      and known.has_pond
      and side != known.homeward
  }

  if view.directions is some(known) {
    if known.has_pond and view.sees_lamp_behind and @would_trick(memory) {
      return :lure(known.homeward.opposite())
    }

    return :ride(known.homeward)
  }

  if view.reflectors is some(dots) and dots.are_bobbing and dots.branch is some(side) {
    if @trusts(memory) { return :follow(side) }
  }

  :grope
}
