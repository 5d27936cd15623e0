# Notes

## Open questions
- **Should a class be refused if two short names are written alike in the results?** `=Al` gains an
  apostrophe and `'=Al` doesn't, so both are `'=Al` there. The numbers are right, but a reader can't
  tell whose `ducked` lines are whose. Here both are accepted, and written by README.md's two steps.

## What must always hold
1. Riders act only on what they can see or remember. Fog hides a rival completely, and pedals turned
   by hand look just like pedals that are ridden.
2. Nobody gets wet except by following a rival's reflectors where their own memory has failed.
3. Every evening, every pair rides the same lanes once from each starting place.
4. The league table adds up the matches as they were ridden.
5. No match has more reversals than the one that's replayed.
6. Both figures, the lettered arrows and every answer agree with that match as it was ridden.
7. The same options and class always give the same page.
8. What happens between two pupils depends only on the seed, their habits and which is listed first:
   never on names, or on who else is in the class.
9. The results and the page agree, and the `ducked` lines add up to the table's two columns, in
   every row that's listed.
10. All of these hold for any class, and a pupil who never follows is never wet.
11. The rows that `--top` leaves have the same order, places and numbers as in the whole table.
12. When `--top` leaves nobody out, the page and the results are exactly as they are without it.
13. The page, on screen or on paper, tells the match as it was ridden, whatever the pupils are called.
14. A run never changes the class file that it reads.
15. A spreadsheet gets one row for each line of the results, with each field in its own column.

## Other rules
- A match is one race home, so each pair rides two an evening.
- A reversal is a change in who is nearer home by the lanes. Plain overtakings count, and a ducking
  is worth two. Reversals choose the replay even if it's dry, and the page then asks why nobody is wet.
- The village is always the same: eight turnings, of which four have a slipway into the one pond.
- The school gate is 14 yards ahead of the bike shed. Each evening, each of those places comes with
  three known turnings, so riders who swap places swap what they know.
- Pupils remember rivals from match to match, and even within one, but never learn the lanes.
- Visibility is 22 to 32 yards, and holds for an evening.
- A leader suspects a follower on seeing a lamp behind, and cranks until it's gone.
- Riding is 4 yards a second. A lost rider gropes up to the last 8 yards to a turning at 1 yard a
  second, with the pedals still, and always finds the right branch. A ducking lasts 4 seconds.
- A match ends when the first rider is home, and is a dead heat if the other is exactly level.
  Drawing level isn't a reversal.
- Of matches with equally many reversals, one with a splash is preferred, and then the earliest.
- An evening's matches go in the class's order, by gate rider and then by shed rider.
- Riders who are level on points share the higher place. The drier is listed first, and those who
  are as wet as each other are in the class's order.
- Figure 1 belongs to whoever is following at that second. The rider from the gate is mustard.
- An arrow has the color of the rider who overtakes, plays the trick or gets wet.
- The key says "who has seen this before" only of a rider whom that rival has ducked, and whose habit
  at that second is not to follow them.
- "Has now been ducked N times" counts that rival's duckings up to the end of the replayed match.
- Of the pupils in Table 1, the exercise on who is wiser takes the first in the class's order who
  never follows, and the first who always does. It's left out if either is missing.
- A replay with no change of lead has no key. No page says "0 times".
- A pupil from a file is never "he" or "she", even with the name of one of the usual eight.
- A printed page is scaled to at most two sheets. The first ends between two rows of the table or
  between exercises, even if that leaves wider margins.
- A long name widens its tag and its column, and is set in smaller type where it still wouldn't fit.
  The column is as wide when `--top` leaves that name out.
- On the page, a name with a right-to-left letter or a direction control goes between invisible marks
  (U+2068 and U+2069), reads in the direction of its first letter, and stays on one line. There it
  loses any such marks of its own (U+2066 to U+2069), and U+2029 becomes U+2028.
- A character of a name is a Unicode code point. "Sam" and "sam" are different short names, but two
  ways of typing the same accented letter aren't.
- The usual eight keep their own words for their habits. The same eight from a file get words that
  give N.
- In a class file, only the ordinary space parts the words of a name, and a tab before the colon is a
  control character. A comment may be indented, and has to be UTF-8 too. Habits are in lower case.
- Like the other options' numbers, that of `--top` is refused if it's above 2^63 - 1.
- A hard link to the class file is the class file. That refusal comes before any about its lines.
- In a class of more than 32, the bad line is the 33rd pupil's. Of two with one short name, it's the
  second's.
