#!/bin/sh
# Merges a score far longer than any quartet, in a folder with a whole repertoire.
set -eu

# score BARS CELLO VIOLA
score() {
  awk -v bars="$1" -v cello="$2" -v viola="$3" 'BEGIN {
    for (bar = 1; bar <= bars; bar++) {
      printf "bar %d\n  tempo: 80\n  violin 1 bowing: down\n  violin 2 bowing: down\n", bar
      printf "  cello bowing: %s\n  viola bowing: %s\n", cello, viola
    }
  }'
}

mkdir quartet
for piece in $(seq 100); do score 400 down down > "quartet/$piece.txt"; done
score 20000 down down > quartet/long.txt
"$PROGRAM" merge quartet --memory memory

score 20000 down up > 'quartet/long (conflicted copy).txt'
score 20000 up down > quartet/long.txt
"$PROGRAM" merge quartet --memory memory
score 20000 up up | cmp - quartet/long.txt
"$PROGRAM" list quartet | grep -q '^None'

# A copy stops 5,000 bars early, and each marking there is listed.
score 15000 up up > 'quartet/long (conflicted copy) (1).txt'
score 20000 up up | sed 's/tempo: 80/tempo: 96/' > faster.txt
cp faster.txt quartet/long.txt
"$PROGRAM" merge quartet --memory memory --patience 0s
test "$(grep -c '(erased)  OR' quartet/bars-to-discuss.txt)" = 25000

# Once that's settled, the same copy under a new name has just its tempos listed.
score 15000 up up > 'quartet/long (conflicted copy) (2).txt'
cp faster.txt quartet/long.txt
"$PROGRAM" merge quartet --memory memory --patience 0s
test "$(grep -c 'a merge dropped tempo: 80' quartet/bars-to-discuss.txt)" = 15000
grep -v '# a merge dropped' quartet/long.txt | cmp - faster.txt

# One line keeps all the tempos that won, in a copy of the folder.
cp -r quartet kept
sed '/^long.txt$/a => (keep)' kept/bars-to-discuss.txt > sheet.txt
keep() { "$PROGRAM" settle kept sheet.txt --memory memory; }
test "$(keep)" = '1 settled, 0 already settled, 0 refused'
test "$(keep)" = '0 settled, 1 already settled, 0 refused'
cmp faster.txt kept/long.txt
grep -q '^None' kept/bars-to-discuss.txt

# One sheet decides them all.
sed '/  NOW  96$/a => 80' quartet/bars-to-discuss.txt > sheet.txt
settle() { "$PROGRAM" settle quartet sheet.txt --memory memory; }
test "$(settle)" = '15000 settled, 0 already settled, 0 refused'
test "$(settle)" = '0 settled, 15000 already settled, 0 refused'
sed '1,90000s/tempo: 96/tempo: 80/' faster.txt | cmp - quartet/long.txt
grep -q '^None' quartet/bars-to-discuss.txt
