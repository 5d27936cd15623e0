#!/bin/sh
# The built program saves its page on a real disk, and a run that fails leaves that page alone.
set -eu

# The same options give the same page, printed or saved.
"$PROGRAM" > printed.svg
"$PROGRAM" --out saved.svg
cmp printed.svg saved.svg

# A folder isn't a class.
status=0
"$PROGRAM" --class . --out saved.svg || status=$?
test "$status" = 1
cmp printed.svg saved.svg
