#!/bin/sh
# A size that's too large is refused at once by the built program, and leaves nothing behind.
set -eu

mkdir desk
cd desk
status=0
timeout 10 "$PROGRAM" --size 60 --out may > ../names 2> ../message || status=$?
[ "$status" -eq 2 ] || { echo "--size 60 exited with $status" >&2; exit 1; }
grep -q '2 to 30' ../message
[ ! -s ../names ]
[ -z "$(ls -A)" ]
