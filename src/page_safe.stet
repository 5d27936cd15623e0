// A pupil's two names, made safe for the page. As it was typed, a name that's written from right to
// left could reorder the words around it.
import ./direction
import ./race { Race }
import ./register { Pupil }
import ./village { Start }

pub fn whole_name(pupil: Pupil) -> Text { direction.isolated(pupil.whole_name) }

pub fn short_name(pupil: Pupil) -> Text { direction.isolated(pupil.short_name()) }

// The short name of whoever rode this match from `start`.
pub fn rider_name(ridden: Race, start: Start) -> Text { short_name(ridden.pupils.at(start)) }
