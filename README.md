# Follow Me Into the Pond

Schoolchildren race home through fog, two at a time, over many evenings. A rider who is lost
can grope for the signpost, or follow the pedal reflectors ahead. A leader who sees a lamp behind can
stand beside the duck pond and turn the pedals by hand. They all remember who fooled them.

The command holds the league, and writes one animated SVG: a textbook page that replays the match
with the most reversals, with the league table, exercises and answers.

    stet build
    tmp/main --out pond.svg
    tmp/main --seed 892 > four-splashes.svg
    tmp/main --seed 7 --evenings 100 --out long-term.svg
    tmp/main --class 3b.txt --out 3b.svg
    tmp/main --class 3b.txt --top 3 --out leaders.svg
    tmp/main --class 3b.txt --results --out 3b.tsv

Open the file in a browser. The replay takes about 45 seconds, and loops. A viewer that can't
animate shows the moment of the first deception, or the start if nobody is deceived. With the
browser's default settings, the whole page prints on one or two sheets of upright Letter or A4.

| Option | Default | |
|-|-|-|
| `-c`, `--class FILE` | the usual eight | the pupils, and their habits |
| `-s`, `--seed N` | 165, in which Brian gets wet | chooses each evening's fog, and which turnings are known |
| `-e`, `--evenings N` | 20 | each pair rides twice an evening. A thousand take under a second for eight pupils, and about 11 seconds for 32 |
| `-t`, `--top N` | 32, which is everybody | lists only the pupils whose place is N or better. N is at least 1, and may be larger than the class |
| `-r`, `--results` | | writes plain text for a spreadsheet, in place of the page |
| `-o`, `--out FILE` | standard output | where the page or the results go |

It exits with 2 for a bad option or a bad class file, and says which line is the first bad one. It
exits with 1 if the class can't be read or the output can't be written.

If `--out` is the class file, under any spelling of its path or through a link, it exits with 2,
writes nothing and says so. The same goes for standard output that's added to the class file with
`>>`. Any other file is replaced, and a class can be piped in with `--class /dev/stdin`.

## Your own class
A class file is UTF-8, and has 2 to 32 pupils, one to a line. These are the usual eight:

    # Blank lines, extra spaces and lines like this one are ignored.
    Trusting Tim: follows always; tricks never
    Wary Wendy: follows never; tricks never
    Once Bitten Brian: follows until 1; tricks never
    Forgiving Fergus: follows sulks 4; tricks never
    Tit-for-Tat Tessa: follows quits; tricks quits
    Sly Sylvia: follows until 1; tricks spare 3
    Cynical Cyril: follows never; tricks always
    Rotten Roderick: follows always; tricks always

A name has 1 to 24 characters, with no colon or control character. Its last word is the short name,
which has at most 12 and has to differ from everyone else's.

Any way of following goes with any way of tricking. Each concerns the present rival only, and N is a
whole number from 1 to 99.

| Habit | Meaning |
|-|-|
| `follows always`, `follows never` | |
| `follows until N` | until ducked N times |
| `follows sulks N` | but once ducked, not for the rest of that match or their next N |
| `follows quits` | while the rival has been ducked at least as often |
| `tricks always`, `tricks never` | |
| `tricks after N` | once ducked N times |
| `tricks spare N` | while the tricks that failed are fewer than those that worked plus N |
| `tricks quits` | until the rival has been ducked at least as often |

## The results
Fields are separated by tabs, and numbers have no commas. There are three kinds of line:
1. Each row of Table 1: place, whole name, won, drawn, lost, ducked others, got wet and points.
2. Each pupil who ducked another: `ducked`, the trickster, the victim and how often. These are in the
   class's order, by trickster and then by victim.
3. `replay`, the evening, the riders from the gate and the shed, and the number of reversals.

So that a spreadsheet reads it as text, each whole name and short name is written by these two
steps, in order. The page shows it as it was typed.
- If it begins with `=`, `+`, `-` or `@`, an apostrophe (`'`) goes in front.
- If it has a double quote (`"`) anywhere, each is doubled, and the whole field goes in double quotes.

So the results write `=Al` and `'=Al` alike, as `'=Al`, though a class may have both.

## The top of the table
With `--top N`, everybody still rides, and the replay is the same match, whoever rode it. Pupils who
share a place stay or go together, so there may be more than N rows. The note under Table 1 says how
many others also rode, and the exercise on who is wiser chooses from those who are listed.

The results lose the same rows, and each `ducked` line between two pupils who are both left out. A
line between a listed pupil and one who is left out stays, so that the lines still add up to each
row's "ducked others" and "got wet".

## What's proved
The proofs cover how the matches are ridden and added up, for any class, any seed and any number of
evenings. Reading the options and the class is only tested, and so is all that the page and the
results show. The proofs say nothing about a run that panics (stops on an internal error), and it
isn't proved that none does.

**Of one look or one move**
- Pedals that are turned by hand look exactly like pedals that are ridden. From the lane, a
  trickster looks like an honest rider at the same distance, apart from bearing the other way.
- A rider's view tells nothing about a rival who is beyond the fog's limit.
- A rider is given the way just when they know the turning or have groped to its signpost, and
  what they're given is true. One who is lost only gets past the turning by taking the branch that
  they saw bobbing dots take.
- Near any turning, a rider does just what they chose from their view and their memory. Elsewhere
  on the lane, they ride on.
- Only a rider who is lost follows or gropes, and only bobbing dots are followed. The trick is only
  chosen with a pond known to be there and a lamp in sight behind.
- Whoever sets off into the pond didn't know the turning, and trusted a rival who was in sight down
  its slipway.

**Of every match**
- At every second, each rider looks through that evening's fog, knowing their own starting place's
  turnings, and moves by their own habits from that view and their own memory.
- A memory changes only by the rider's own tricks and the two riders' splashes. At a splash the
  rival is on the same slipway, no farther off than can be seen in the thickest fog.
- Every splash began by following a trickster's dots, at a pond whose turning the victim didn't
  know. A pupil who never follows is never wet.
- Two matches go alike, second by second, if they have the same evening, habits and memories. Names
  and places in the class make no difference.
- The match ends, and does so as soon as somebody is home. Whoever is then nearer home has won.
- Its reversals are exactly the seconds at which the other rider becomes the one nearer home. If
  the rider from the gate wins their number is even, and if the rider from the shed wins it's odd.

**Of the league**
- Every evening, every pair rides exactly once from each starting place, and all that evening's
  matches have the same fog, and the same turnings known from each starting place. There are no
  other matches. They go in the class's order, by gate rider and then by shed rider.
- Each rider begins a match with what they came away with from their last one against that rival.
- The table has one row for each pupil, whose wins, dead heats, losses and duckings add up their
  matches as ridden. The rows are in order of points, then the drier first, and then in the class's
  order.
- The count of how often each pupil ducked each other adds up their matches, and those counts add up
  to each row's "ducked others" and "got wet".
- A pupil's place is one more than the number who have more points.
- `--top N` picks just the rows whose place is N or better, unchanged and in the table's order. Each
  has more points than any that's left out. If N is at least the size of the class, all are picked.
- The match that's picked for the replay is one of the league's, and none has more reversals. Its
  return match, which an exercise asks about, is the same pair's on the same evening, with their
  starting places swapped.
- The page and the results are made from the league for the `--seed` and `--evenings` that were
  read, and are given the `--top` that was read. That its pupils are those of your `--class` file is
  only tested.
- No two pupils in a file that's accepted have exactly the same short name, though two may look
  alike. That the short name is the last word, and that an accent counts the same however it's
  typed, is only tested.

**Of the class file**
- No page or results are saved or printed until the system has been asked about the class file, and
  has said that it's another file or not an ordinary one. That it's compared with the real output,
  through every spelling and link, and that other outputs are accepted, is only tested. A link
  that's changed during the run isn't noticed.

The compiler also checks that holding a league and making its page or results use no clock, file or
outside randomness, so the same options and class give the same page.

## What's only tested
- Each pupil's habit, the speeds, and that a rival who is in sight is seen where they are.
- Which class files are accepted, what's read from them, and which line is blamed.
- That a pair's whole series is the same in any class. Each step of that is proved above, and
  generated classes are compared with their pairs riding alone under other names.
- That the results agree with the page, and list the duckings in order.
- That each name in the results comes back in its own cell, and never as a formula. They're read with
  a library for tabbed text, and not with a real spreadsheet.
- That the page and the results list just the rows that were picked for `--top`, with the right note,
  exercise and `ducked` lines, and that they don't change when nobody is left out.
- That long names fit. Widths are those of Times, and a generous guess for characters outside ASCII,
  which a very wide glyph from another font can beat.
- Which match is replayed when several have the most reversals, against a plain model that keeps
  every match.
- That Table 1 prints each pupil's place, and each number under its own heading.
- That the points shown are two for a win and one for a dead heat. The order and the places are
  proved to follow that scoring.
- That the figures, the arrows, the key and the answers agree with the match. Besides the tests of
  each part, test/read_back.py measures the riders on the maps of 65 finished pages, second by
  second. From that it works out what Figure 1, the commentary, the splashes, each arrow's place
  and color, the key and most of the answers should be. The answers about the return match, earlier
  duckings and the table can't be told from the map, and are tested in src/exercises.tests.
- That the key gives the right account of each reversal. test/every_evening.stet tries every fog
  and every set of known turnings that could be dealt, with the four pupils whose habits never
  change. Other habits get generated matches.
- That the whole page is printed, with no line split between sheets. test/printed.py prints every
  size of class from Chromium, on both papers. No other browser is tried.
- That a name in any script leaves the words around it in order. test/names_in_place.py measures
  each character in Chromium. Both of these scripts are skipped if Chromium isn't installed.
- That `--results` chooses the results, and that they or the page are printed or saved unchanged.

As it runs, the program checks that each reversal of the replayed match is an overtaking, a trick or
a ducking, and panics if it isn't.

## The code
In src/, `register` says who is in the class, and `class_file` reads one. `village`, `habits`,
`cyclist`, `race` and `league` ride the matches, and `results` lists them. `race_rules`,
`pond_rules` and `league_rules` say what's claimed of them, and aren't part of the built program.
`story` and `exercises` put one match into words, and `page` assembles the rest, which draw it.
`direction` keeps a right-to-left name from disturbing its line.
Fixed artwork is in src/art/.
