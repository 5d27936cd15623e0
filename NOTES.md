# Notes

## Open questions
- **What is a reversal?** The spec doesn't say. Here it's a change in who is nearer home by the
  lanes. A leader who turns aside to the pond gives up the lead, and gets it back if the follower
  rides in, so a ducking is worth two. Plain overtakings count as well, so the match that's replayed
  needn't be the one with the most deception. The alternative is to count only tricks and duckings.
- **What if the match with the most reversals has no splash?** The spec asks for both. The reversals
  decide, and the page then asks why nobody is wet. That's about 1 seed in 600 over 20 evenings
  (74 is one), and 1 in 45 over one evening. With `--seed 456 --evenings 1`, nobody in the replay
  even tries the trick. The alternative is to replay the best match that has a splash, which gives
  up rule 5.
- **What is a match?** Here it's one race home, so each pair rides two matches an evening.

## What must always hold
1. Riders act only on what they can see or remember. Fog hides a rival completely, and pedals turned
   by hand look just like pedals that are ridden.
2. Nobody gets wet except by following a rival's reflectors where their own memory has failed.
3. Every evening, every pair rides the same lanes once from each starting place.
4. The league table adds up the matches as they were ridden.
5. No match has more reversals than the one that's replayed.
6. Both figures, the lettered arrows and every answer agree with that match as it was ridden.
7. The same options always give the same page.

## Other rules
- The village is always the same: eight turnings, of which four have a slipway into the one pond.
- The school gate is 14 yards ahead of the bike shed. Each evening, each of those places comes with
  three known turnings, so riders who swap places swap what they know.
- Pupils remember rivals from match to match, and even within one, but never learn the lanes.
- Visibility is 22 to 32 yards, and holds for an evening.
- A leader suspects a follower on seeing a lamp behind, and cranks until it's gone.
- Riding is 4 yards a second. A lost rider gropes up to the last 8 yards to a turning at 1 yard a
  second, with the pedals still, and always finds the right branch. A ducking lasts 4 seconds.
- A match ends when the first rider is home, and is a dead heat if the other is exactly level.
  Drawing level isn't a reversal.
- Of matches with equally many reversals, one with a splash is preferred, and then the earliest.
- An evening's matches are ridden in a fixed order.
- Riders who are level on points share the higher place, and the drier is listed first.
- Figure 1 belongs to whoever is following at that second. The rider from the gate is mustard.
- An arrow has the color of the rider who overtakes, plays the trick or gets wet.
- "Has now been ducked N times" counts that rival's duckings up to the end of the replayed match.
