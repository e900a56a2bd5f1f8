#!/bin/sh
# Merges a score far longer than any quartet, in a folder with a whole repertoire.
set -eu

# score BARS CELLO VIOLA
score() {
  awk -v bars="$1" -v cello="$2" -v viola="$3" 'BEGIN {
    for (bar = 1; bar <= bars; bar++) {
      printf "bar %d\n  tempo: 80\n  violin 1 bowing: down\n  violin 2 bowing: down\n", bar
      printf "  cello bowing: %s\n  viola bowing: %s\n", cello, viola
    }
  }'
}

mkdir quartet
for piece in $(seq 100); do score 400 down down > "quartet/$piece.txt"; done
score 20000 down down > quartet/long.txt
"$PROGRAM" merge quartet --memory memory

score 20000 down up > 'quartet/long (conflicted copy).txt'
score 20000 up down > quartet/long.txt
"$PROGRAM" merge quartet --memory memory
score 20000 up up | cmp - quartet/long.txt
"$PROGRAM" list quartet | grep -q '^None'
