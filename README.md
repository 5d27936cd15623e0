# Follow Me Into the Pond

Schoolchildren race home through fog, two at a time, over many evenings. A rider who is lost
can grope for the signpost, or follow the pedal reflectors ahead. A leader who sees a lamp behind can
stand beside the duck pond and turn the pedals by hand. They all remember who fooled them.

This command holds their league, for a teacher or anyone else who wants to see which habits pay. It
writes one animated SVG, which is a textbook page with the league table, exercises and answers. The
page replays the match with the most reversals, or changes of lead. The command can also write the
results as plain text for a spreadsheet.

## An example
From the top of the project, build the program, write a class of two and ask for its results:

    stet build
    cat > tmp/3b.txt <<'END'
    Ben: follows always; tricks spare 2
    Finn: follows sulks 2; tricks after 1
    END
    tmp/main --class tmp/3b.txt --results

It prints these lines, with tabs between the fields:

    1	Ben	30	0	10	1	51	60
    2	Finn	10	0	30	51	1	20
    ducked	Ben	Finn	1
    ducked	Finn	Ben	51
    replay	1	Ben	Finn	10

Ben won 30 of their 40 matches and came first with 60 points, though Finn ducked him 51 times. The
match to replay is from evening 1, and has 10 reversals. This saves its page:

    tmp/main --class tmp/3b.txt --out tmp/3b.svg

Open tmp/3b.svg in a browser. Figure 1 shows what the follower sees, Figure 2 shows the truth from
above, and the first exercise asks "Why is Finn wet?" Without `--class`, the usual eight pupils ride:

    tmp/main --out tmp/pond.svg
    tmp/main --seed 892 --top 3 > tmp/four-splashes.svg

A replay takes about 45 seconds, and loops. A viewer that can't animate shows the moment of the first
deception, or the start if nobody is deceived. With the browser's default settings, the whole page
prints on one or two sheets of upright Letter or A4.

## The options
| Option | Default | |
|-|-|-|
| `-c`, `--class FILE` | the usual eight | the pupils, and their habits |
| `-s`, `--seed N` | 165, in which Brian gets wet | chooses each evening's fog, and which turnings are known |
| `-e`, `--evenings N` | 20 | each pair rides twice an evening. A thousand take under a second for eight pupils, and about 11 seconds for 32 |
| `-t`, `--top N` | 32, which is everybody | lists only the pupils whose place is N or better. N is at least 1, and may be larger than the class |
| `-r`, `--results` | | writes plain text for a spreadsheet, in place of the page |
| `-o`, `--out FILE` | standard output | where the page or the results go |

The command exits with 2 for a bad option or a bad class file, and says which line is the first bad one. It
exits with 1 if the class can't be read or the output can't be written.

If `--out` is the class file, under any spelling of its path or through a link, it exits with 2,
writes nothing and says so. The same goes for standard output that's added to the class file with
`>>`. Any other file is replaced, and a class can be piped in with `--class /dev/stdin`.

## Your own class
A class file is UTF-8, and has 2 to 32 pupils, one to a line. These are the usual eight:

    # Blank lines, extra spaces and lines like this one are ignored.
    Trusting Tim: follows always; tricks never
    Wary Wendy: follows never; tricks never
    Once Bitten Brian: follows until 1; tricks never
    Forgiving Fergus: follows sulks 4; tricks never
    Tit-for-Tat Tessa: follows quits; tricks quits
    Sly Sylvia: follows until 1; tricks spare 3
    Cynical Cyril: follows never; tricks always
    Rotten Roderick: follows always; tricks always

A name has 1 to 24 characters, with no colon or control character. Its last word is the short name,
which has at most 12 and has to differ from everyone else's.

Any way of following goes with any way of tricking. Each concerns the present rival only, and N is a
whole number from 1 to 99.

| Habit | Meaning |
|-|-|
| `follows always`, `follows never` | |
| `follows until N` | until ducked N times |
| `follows sulks N` | but once ducked, not for the rest of that match or their next N |
| `follows quits` | while the rival has been ducked at least as often |
| `tricks always`, `tricks never` | |
| `tricks after N` | once ducked N times |
| `tricks spare N` | while the tricks that failed are fewer than those that worked plus N |
| `tricks quits` | until the rival has been ducked at least as often |

## The results
Fields are separated by tabs, and numbers have no commas. There are three kinds of line:
1. Each row of Table 1: place, whole name, won, drawn, lost, ducked others, got wet and points.
2. Each pupil who ducked another: `ducked`, the trickster, the victim and how often. These are in the
   class's order, by trickster and then by victim.
3. `replay`, the evening, the riders from the gate and the shed, and the number of reversals.

So that a spreadsheet reads it as text, each whole name and short name is written by these two
steps, in order. The page shows it as it was typed.
- If it begins with `=`, `+`, `-` or `@`, an apostrophe (`'`) goes in front.
- If it has a double quote (`"`) anywhere, each is doubled, and the whole field goes in double quotes.

So the results write `=Al` and `'=Al` alike, as `'=Al`, though a class may have both.

## The top of the table
With `--top N`, everybody still rides, and the replay is the same match, whoever rode it. Pupils who
share a place stay or go together, so there may be more than N rows. The note under Table 1 says how
many others also rode, and the exercise on who is wiser chooses from those who are listed.

The results lose the same rows, and each `ducked` line between two pupils who are both left out. A
line between a listed pupil and one who is left out stays, so that the lines still add up to each
row's "ducked others" and "got wet".

## What's proved and what's tested
It's proved that the matches are ridden fairly and added up correctly, for any class, seed and number
of evenings. Riders act only on what they see or remember, every pair rides from both starting
places, the table adds up their matches, and no match has more reversals than the one that's replayed.

Reading the options and the class is only tested, and so is all that the page and the results show.
The proofs say nothing about a run that panics (stops on an internal error), and it isn't proved that
none does.

`stet prove --thorough` checks the proofs, and `stet test --thorough --scripts` runs the tests.
`stet prove --list-claims` gives the exact words of each claim.

### Proved
- **Seeing.** Pedals that are turned by hand look just like pedals that are ridden, and a rider's
  view tells nothing about a rival beyond the fog's limit. A rider is given the true way just when
  they know the turning or have groped to its signpost.
- **Riding.** Each move comes from the rider's own habits, view and memory. A memory changes only by
  their own tricks and the two riders' splashes, and is carried to their next match with that rival.
  Names and places in the class make no difference to a match.
- **Getting wet.** Every splash began by following a trickster's dots, at a pond whose turning the
  victim didn't know. A pupil who never follows is never wet.
- **Winning.** A match ends as soon as somebody is home, and whoever is then nearer home has won. Its
  reversals are exactly the seconds at which the other rider becomes the one nearer home.
- **The fixtures.** Every evening, every pair rides once from each starting place, in the same fog
  and with the same turnings known from each place. There are no other matches. They go in the
  class's order, by gate rider and then by shed rider.
- **The table.** Each pupil has one row, which adds up their matches, and the counts of who ducked
  whom add up to its two columns of duckings. Rows go by points, then the drier first, and then in the
  class's order. A place is one more than the number who have more points, and `--top N` picks just
  the rows whose place is N or better.
- **The replay.** It's one of the league's matches, and none has more reversals. Its return match is
  the same pair's on the same evening, from the other starting places.
- **The options.** The page and the results are made from the league for the `--seed` and
  `--evenings` that were read, and are given the `--top` that was read. Making them uses no clock,
  file or outside randomness. That the pupils are those of your file is only tested.
- **The class file.** No two pupils in an accepted file have exactly the same short name, though two
  may look alike. No page or results are written until the system has said that the class file is
  another file, or not an ordinary one. That it's compared with the real output, through every
  spelling and link, and that other outputs are accepted, is only tested. A link that's changed
  during the run isn't noticed.

### Only tested
- **The riders.** Tests cover each habit, the speeds, and that a rival in sight is seen where they
  are. They also check that a pair's whole series is the same in any class, and which match is
  replayed when several tie.
- **The class file.** Tests cover which files are accepted, what's read from them and which line is
  blamed, including short names and accents.
- **Table 1 and the results.** Tests check that they agree, show the right numbers and points in the
  right order, and follow `--top` and `--results`, and that the output is printed or saved unchanged.
  Names are read back by a library for tabbed text, and not by a real spreadsheet.
- **The figures, the key and the answers.** test/read_back.py measures the riders on 65 finished
  pages, and works out what the rest of each page should say. The answers that the map can't give are
  in src/exercises.tests. test/every_evening.stet checks the key for every evening that could be dealt,
  but only with the four pupils whose habits never change. Other habits get generated matches. As it
  runs, the program panics if a reversal of the replay isn't an overtaking, a trick or a ducking.
- **Long names.** They're fitted by the widths of Times, and by a generous guess for characters
  outside ASCII, which a very wide glyph from another font can beat.
- **Printing and right-to-left names.** test/printed.py and test/names_in_place.py measure pages in
  Chromium, and are skipped if it isn't installed. No other browser is tried.

## The code
The modules are in src/, and the fixed artwork is in src/art/.
- `main` reads the options and writes the output. `register` says who is in the class, and
  `class_file` reads one.
- `village`, `habits`, `cyclist` and `race` ride one match.
- `league` holds the league. `fixture_list` says who meets whom, `meetings` rides the matches,
  `scoring` adds them up and `replay_choice` picks the one to show.
- `race_rules`, `pond_rules` and `league_rules` have the terms and lemmas that the claims use, and
  aren't part of the built program.
- `results` writes the results. `story` and `exercises` put one match into words, and `page`
  assembles the rest, which draw it. Every name goes on the page through `page_safe`.

A module's tests are beside it. src/main.tests and src/main_*.tests run the whole command on a
simulated machine, and the scripts in test/ run the built program.
