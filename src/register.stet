// Who is in the class.
import ./habits { Following, Habit, Tricking }

pub data Pupil {
  number: Size,      // from 0, in the class's order
  whole_name: Text,  // as it was typed. The page gets its names from `page_safe`.
  habit: Habit,
  regular: Regular? = none,  // It's none for a pupil from a file, whatever they're called.
}

pub fn Pupil.short_name(self) -> Str {
  (before, after) = @whole_name.cut_last(' ')
  after else before
}

pub const min_pupils = 2
pub const max_pupils = 32

pub type Class = List<Pupil>
  where min_pupils <= it.size <= max_pupils and every number, pupil in it { pupil.number == number }

// The usual eight, who have their own words for their habits.
pub table Regular | whole_name: Str     | follows: Following | tricks: Tricking | description: Str {
  tim             | "Trusting Tim"      | :always            | :never           | "Follows anyone. Plays no tricks."
  wendy           | "Wary Wendy"        | :never             | :never           | "Follows nobody. Plays no tricks."
  brian           | "Once Bitten Brian" | :until(1)          | :never           | "Follows anyone who has never ducked him."
  fergus          | "Forgiving Fergus"  | :sulks(4)          | :never           | "Follows, but sulks for four matches if ducked."
  tessa           | "Tit-for-Tat Tessa" | :quits             | :quits           | "Follows when quits. Tricks until she is."
  sylvia          | "Sly Sylvia"        | :until(1)          | :spare(3)        | "Follows as Brian does. Tricks while it pays."
  cyril           | "Cynical Cyril"     | :never             | :always          | "Follows nobody. Tricks everybody."
  roderick        | "Rotten Roderick"   | :always            | :always          | "Tricks everybody, and never suspects them of it."
}

pub fn Regular.habit(self) -> Habit { Habit { follows: @follows, tricks: @tricks } }

pub fn Regular.pupil(self) -> Pupil {
  Pupil { number: Int(self), whole_name: @whole_name, habit: @habit(), regular: self }
}

pub const usual_class: Class = Regular.all.map(regular => regular.pupil())

expect usual_class[2].short_name() == "Brian"
expect Pupil { ..usual_class[0], whole_name: "Zoë" }.short_name() == "Zoë"
