#!/bin/sh
# However a run names its class and its output, the class file is left as it was. This needs a real
# disk, for the links and the redirections.
set -eu

printf 'Ben: follows always; tricks spare 2\nFinn: follows sulks 2; tricks after 1\n' > original
"$PROGRAM" --class original --results > results
mkdir forms
cp original 3b.txt
ln -s 3b.txt link.txt
ln -s ../link.txt forms/link-to-link.txt
ln -s . here
ln 3b.txt hard.txt

expect_refusal() {
  status=0
  "$PROGRAM" "$@" < 3b.txt 2> error || status=$?
  if [ "$status" != 2 ] || ! grep -q 'class file' error || ! cmp -s original 3b.txt; then
    echo "$* exited with $status, or changed the class" >&2
    exit 1
  fi
}

set -- 3b.txt ./3b.txt "$PWD/3b.txt" forms/../3b.txt .//here/3b.txt link.txt forms/link-to-link.txt hard.txt
for class in "$@" /dev/stdin; do
  for kind in --results --top=1; do
    for out in "$@"; do
      expect_refusal --class "$class" "$kind" --out "$out" >> printed
    done
    expect_refusal --class "$class" "$kind" >> 3b.txt
    expect_refusal --class "$class" "$kind" --out /dev/stdout >> 3b.txt
  done
done
test ! -s printed

# Any other file is replaced, even through a link, and a class can be piped in.
ln -s other.txt link-to-other.txt
for out in other.txt link-to-other.txt; do
  cp original other.txt
  "$PROGRAM" --class 3b.txt --results --out "$out"
  cmp results other.txt
done
cat 3b.txt | "$PROGRAM" --class /dev/stdin --results | cmp results
cat 3b.txt | "$PROGRAM" --class /dev/stdin --results --out piped.txt
cmp results piped.txt

# A device isn't a file that could be lost, so it can be both, as a terminal is when a class is typed.
"$PROGRAM" --class /dev/null --out /dev/null 2>&1 | grep -q 'at least 2 pupils'
