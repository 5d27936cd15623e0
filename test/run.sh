#!/bin/sh
# Runs the built program, $PROGRAM, in an empty folder.
set -eu

# The same options give the same page, printed or saved.
"$PROGRAM" > printed.svg
"$PROGRAM" --out saved.svg
cmp printed.svg saved.svg

# A long league, of 280,000 matches.
"$PROGRAM" --evenings 5000 | grep -q 'The league after 5,000 evenings'

# The largest class, over 198,400 matches.
for number in $(seq 32); do
  echo "Pupil $number: follows sulks $number; tricks spare $number"
done > class.txt
"$PROGRAM" --class class.txt --evenings 200 | grep -q '198,400'

# A folder isn't a class.
status=0
"$PROGRAM" --class . --out saved.svg || status=$?
test "$status" = 1
cmp printed.svg saved.svg
