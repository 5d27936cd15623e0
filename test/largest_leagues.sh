#!/bin/sh
# The built program gets through a long league, and through a league of the largest class.
set -eu

# A long league, of 280,000 matches.
"$PROGRAM" --evenings 5000 | grep -q 'The league after 5,000 evenings'

# The largest class, over 198,400 matches.
for number in $(seq 32); do
  echo "Pupil $number: follows sulks $number; tricks spare $number"
done > class.txt
"$PROGRAM" --class class.txt --evenings 200 | grep -q '198,400'
