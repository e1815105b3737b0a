#!/bin/sh
# Runs the built program, $PROGRAM, in an empty folder.
set -eu

"$PROGRAM" --seed 1 > names
grep -qx arrows-6-hard-1.svg names
grep -q '6 × 6 · hard · no. 1' arrows-6-hard-1.svg

# A seed gives the same page on each run.
"$PROGRAM" --seed 1 --out again > /dev/null
cmp arrows-6-hard-1.svg again/arrows-6-hard-1.svg
cmp arrows-6-hard-1-key.svg again/arrows-6-hard-1-key.svg

# The folder may be a link to another place, such as a shared disk.
mkdir desk disk
cd desk
ln -s ../disk issue
"$PROGRAM" --seed 1 --out issue > /dev/null
cmp ../arrows-6-hard-1.svg ../disk/arrows-6-hard-1.svg

# A size that's too large is refused at once, and leaves nothing behind.
mkdir ../slip
cd ../slip
status=0
timeout 10 "$PROGRAM" --size 60 --out may > ../names 2> ../message || status=$?
[ "$status" -eq 2 ] || { echo "--size 60 exited with $status" >&2; exit 1; }
grep -q '2 to 30' ../message
[ ! -s ../names ]
[ -z "$(ls -A)" ]
