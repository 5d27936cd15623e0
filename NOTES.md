# Notes

## Open questions
- **What is a reversal?** The spec doesn't say. Here it's a change in who is nearer home by the
  lanes. A leader who turns aside to the pond gives up the lead, and gets it back if the follower
  rides in, so a ducking is worth two.
- **What if the match with the most reversals has no splash?** The spec asks for both. The reversals
  decide, and in that rare case the page says that nobody got wet.
- **What is a match?** Here it's one race home, so each pair rides two matches an evening.

## What must always hold
1. Riders act only on what they can see or remember. Fog hides a rival completely, and pedals turned
   by hand look just like pedals that are ridden.
2. Nobody gets wet except by following a rival's reflectors where their own memory has failed.
3. Every evening, every pair rides the same lanes once from each starting place.
4. The league table adds up the matches as they were ridden.
5. No match has more reversals than the one that's replayed.
6. Both figures, the lettered arrows and every answer agree with that match as it was ridden.
7. The same options always give the same page.
