# Notes

## What must always hold
These hold for any class, whatever its pupils are called.

1. Riders act only on what they can see or remember. Fog hides a rival completely, and pedals turned
   by hand look just like pedals that are ridden.
2. Nobody gets wet except by following a rival's reflectors where their own memory has failed, so a
   pupil who never follows is never wet.
3. Every evening, every pair rides the same lanes once from each starting place.
4. What happens between two pupils depends only on the seed, their habits and which is listed first,
   and never on their names or on who else is in the class.
5. Table 1 and the results agree, and add up the matches as they were ridden. The `ducked` lines add
   up to "ducked others" and "got wet" in every row that's listed.
6. No match has more reversals than the one that's replayed.
7. The page tells that match as it was ridden, on screen or on paper. Both figures, the lettered
   arrows and every answer agree with it.
8. `--top` has no effect except to leave pupils out. The rows that stay have the same order, places
   and numbers as in the whole table.
9. The same options and class always give the same page.
10. A run never changes the class file that it reads.
11. A spreadsheet gets one row for each line of the results, with each field in its own column.

## Other rules
These are the rules that neither SPEC.md nor README.md gives.

### A match
- The village is always the same: eight turnings, of which four have a slipway into the one pond.
- The school gate is 14 yards ahead of the bike shed. Each evening, each of those places comes with
  three known turnings, so riders who swap places swap what they know.
- Visibility is 22 to 32 yards, and holds for an evening.
- Riding is 4 yards a second. A lost rider gropes up to the last 8 yards to a turning at 1 yard a
  second, with the pedals still, and always finds the right branch. A ducking lasts 4 seconds.
- A trickster cranks until the lamp behind is gone.
- Pupils learn about a rival even within a match, but never learn the lanes.
- A match is a dead heat if the riders are exactly level when the first is home.
- A plain overtaking is a reversal, and a ducking is worth two. Drawing level isn't one.

### The page
- Of matches with equally many reversals, one with a splash is replayed, and then the earliest. If
  the replay is dry, the page asks why nobody is wet.
- Figure 1 belongs to whoever is following at that second. The rider from the gate is mustard.
- An arrow has the color of the rider who overtakes, plays the trick or gets wet.
- The key says "who has seen this before" only of a rider whom that rival has ducked, and whose habit
  at that second is not to follow them.
- "Has now been ducked N times" counts that rival's duckings up to the end of the replayed match.
- Of the pupils in Table 1, the exercise on who is wiser takes the first in the class's order who
  never follows, and the first who always does. It's left out if either is missing.
- A replay with no change of lead has no key. No page says "0 times".
- The usual eight have their own words for their habits. A pupil from a file gets words that give N,
  and is never "he" or "she", even with the name of one of the usual eight.
- The first printed sheet ends between two rows of the table or between exercises, even if that
  leaves wider margins.
- A long name widens its tag and its column, and is set in smaller type where it still wouldn't fit.
  The column is measured for the whole class, whoever `--top` leaves out.
- A name with a right-to-left letter or a direction control goes between invisible marks (U+2068 and
  U+2069), reads in the direction of its first letter, and stays on one line. It loses any such
  marks of its own (U+2066 to U+2069), and U+2029 becomes U+2028.

### The class file and the options
- A character of a name is a Unicode code point. "Sam" and "sam" are different short names, but two
  ways of typing the same accented letter aren't.
- Only the ordinary space parts the words of a name, and a tab before the colon is a control
  character. A comment may be indented, and has to be UTF-8 too. Habits are in lower case.
- In a class of more than 32, the bad line is the 33rd pupil's. Of two with one short name, it's the
  second's.
- A hard link to the class file is the class file. Output to the class file is refused before any of
  its lines is.
- An option's number is refused if it's above 2^63 - 1.
