#!/bin/sh
# Runs the built program, $PROGRAM, in an empty folder.
set -eu

# The same options give the same page, printed or saved.
"$PROGRAM" > printed.svg
"$PROGRAM" --out saved.svg
cmp printed.svg saved.svg

# A long league, of 280,000 matches.
"$PROGRAM" --evenings 5000 | grep -q 'The league after 5,000 evenings'
