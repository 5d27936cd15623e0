// The class, and how each of them decides what to do at a turning. A decision is made from a View
// and a Memory alone: nothing here is told which turning it is, or who or where the rival really
// is.
import ./village { Side }

pub table Pupil | epithet: Str  | first_name: Str | habit: Str {
  tim           | "Trusting"    | "Tim"           | "Follows anyone. Plays no tricks."
  wendy         | "Wary"        | "Wendy"         | "Follows nobody. Plays no tricks."
  brian         | "Once Bitten" | "Brian"         | "Follows anyone who has never ducked him."
  fergus        | "Forgiving"   | "Fergus"        | "Follows, but sulks for four matches if ducked."
  tessa         | "Tit-for-Tat" | "Tessa"         | "Follows when quits. Tricks until she is."
  sylvia        | "Sly"         | "Sylvia"        | "Follows as Brian does. Tricks while it pays."
  cyril         | "Cynical"     | "Cyril"         | "Follows nobody. Tricks everybody."
  roderick      | "Rotten"      | "Roderick"      | "Tricks everybody, and never suspects them of it."
}

pub fn Pupil.full_name(self) -> Text { "{@epithet} {@first_name}" }

// What one pupil remembers of one rival, from all their matches so far.
pub data Memory {
  duckings_suffered: Size = 0,
  duckings_given: Size = 0,
  tricks_tried: Size = 0,
  matches_since_ducked: Size = 0,  // It's 0 for the rest of the match in which that happened.
}

const sulk_matches = 4
const spare_failures = 3

pub fn Pupil.trusts(self, memory: Memory) -> Bool {
  match self {
    :tim | :roderick => true
    :wendy | :cyril => false
    :brian | :sylvia => memory.duckings_suffered == 0
    :fergus => memory.duckings_suffered == 0 or memory.matches_since_ducked > sulk_matches
    :tessa => memory.duckings_suffered <= memory.duckings_given
  }
}

pub fn Pupil.would_trick(self, memory: Memory) -> Bool {
  match self {
    :tim | :wendy | :brian | :fergus => false
    :cyril | :roderick => true
    :tessa => memory.duckings_suffered > memory.duckings_given
    :sylvia => memory.tricks_tried - memory.duckings_given < memory.duckings_given + spare_failures
  }
}

// What a rider knows of the next turning, from memory or from its signpost.
pub data Directions { homeward: Side, has_pond: Bool }

// Two amber dots. They have a `branch` if they're beyond the next turning.
pub data Reflectors { yards: Int, branch: Side?, are_bobbing: Bool }

// All that a rider can tell of the world in one second.
pub data View {
  directions: Directions? = none,
  reflectors: Reflectors? = none,
  sees_lamp_behind: Bool = false,
}

pub type Choice = ride(Side) | lure(Side) | follow(Side) | grope

pub fn Pupil.choose(self, memory: Memory, view: View) -> Choice {
  // Only a rider who is lost follows or gropes, and only bobbing dots are followed.
  claim (result is :follow(_) | :grope) == (view.directions is none)
  claim if result is :follow(side) {
    view.reflectors is some(dots) and dots.are_bobbing and dots.branch == side
  }

  // The trick takes a known pond and a suspected follower.
  claim if result is :lure(side) {
    view.sees_lamp_behind
      and view.directions is some(known)
      and known.has_pond
      and side != known.homeward
  }

  if view.directions is some(known) {
    if known.has_pond and view.sees_lamp_behind and @would_trick(memory) {
      return :lure(known.homeward.opposite())
    }

    return :ride(known.homeward)
  }

  if view.reflectors is some(dots) and dots.are_bobbing and dots.branch is some(side) {
    if @trusts(memory) { return :follow(side) }
  }

  :grope
}
