# Follow Me Into the Pond

Eight schoolchildren race home through fog, two at a time, over many evenings. A rider who is lost
can grope for the signpost, or follow the pedal reflectors ahead. A leader who sees a lamp behind can
stand beside the duck pond and turn the pedals by hand. They all remember who fooled them.

The command holds the league, and writes one animated SVG: a textbook page that replays the match
with the most reversals, with the league table, exercises and answers.

    stet build
    tmp/main --out pond.svg
    tmp/main --seed 892 > four-splashes.svg
    tmp/main --seed 7 --evenings 100 --out long-term.svg

Open the file in a browser. The replay takes about 45 seconds, and loops. A viewer that can't
animate shows the moment of the first deception.

| Option | Default | |
|-|-|-|
| `-s`, `--seed N` | 165, in which Brian gets wet | chooses each evening's fog, and which turnings are known |
| `-e`, `--evenings N` | 20 | 56 matches each. A thousand evenings take about a second |
| `-o`, `--out FILE` | standard output | where the SVG goes |

It exits with 2 for a bad option, and with 1 if the page can't be written.

## What's proved
These are about one look, one move or one evening. Joining them into a league is only tested.
- Pedals that are turned by hand look exactly like pedals that are ridden.
- A rider's view tells nothing about a rival who is beyond the fog's limit.
- A rider is given the way just when they know the turning or have groped to its signpost.
- Only a rider who is lost follows or gropes, and only bobbing dots are followed. The trick is only
  chosen with a pond known to be there and a lamp in sight behind.
- Whoever sets off into the pond didn't know the turning, and trusted a rival who was in sight down
  its slipway.
- In an evening, every pair rides exactly once from each starting place, and every match is given
  the same fog and the same directions.
- No match of an evening has more reversals than the one that's picked from it. Counting reversals,
  and keeping the best of all the evenings, are only tested.

## What's only tested
- Each pupil's habit, and what they remember from one match to the next.
- The table and the choice of match, against a plain model that keeps every match.
- That the figures, the key and the answers agree with the match. Besides the tests of each part,
  test/read_back.py measures the riders on a finished page's map, second by second, and works out
  from that what Figure 1, the splashes, the key's times and most of the answers should be.
- That a match ends, and that each reversal is an overtaking, a trick or a ducking. The program
  checks the second as it runs, for the match that it replays.

## The code
In src/, `village`, `habits`, `cyclist`, `race` and `league` ride the matches. `story` and
`exercises` put one into words, and `page` assembles the rest, which draw it. Fixed artwork is in
src/art/.
