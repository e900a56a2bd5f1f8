#!/bin/sh
# Tests the built program, $PROGRAM, with real files, inotify and signals. It runs in an empty folder.
set -eu

# wait_for TEST...: waits up to twenty seconds for the test to pass.
wait_for() {
  for _ in $(seq 200); do
    if "$@"; then return; fi
    sleep 0.1
  done
  echo "still not true: $*"
  cat log
  exit 1
}

# deliver PATH TEXT: puts a whole file in place, as a sync tool does.
deliver() { printf "$2" > quartet/.incoming; mv quartet/.incoming "$1"; }

start_watcher() {
  rm -f log
  XDG_STATE_HOME=$PWD/state "$PROGRAM" watch quartet 2> log &
  watcher=$!
  wait_for grep -qs watching log
}

score=quartet/haydn/op76.txt
copy=quartet/haydn/op76.sync-conflict-20270107-101500-ABCDEF7.txt
list=quartet/bars-to-discuss.txt
bens='bar 1\n  tempo: 104\n  cello bowing: down\nbar 2\n  viola fingering: 3\n'

mkdir -p quartet/haydn
deliver $score 'bar 1\n  tempo: 80\n  cello bowing: down\n'
trap 'kill $watcher 2> /dev/null || true' EXIT
start_watcher
wait_for test -e $list

# The copy comes first. The merged file keeps the original's permissions.
deliver $copy "$bens"
wait_for grep -q 'a newer original may be on its way' log
(umask 027; deliver $score 'bar 1\n  tempo: 96\n  cello bowing: up\n')
wait_for grep -q 'bar 1, tempo: 104  OR  96' $list
printf 'bar 1\n  ? tempo: 104\n  ? tempo: 96\n  cello bowing: up\nbar 2\n  viola fingering: 3\n' |
  diff - $score
test ! -e $copy
test "$(stat -c %a $score)" = 640

# After a settlement and a restart, the same copy changes nothing.
sed -i '/104/d' $score
wait_for grep -q '^None' $list
kill -TERM $watcher
status=0
wait $watcher || status=$?
test $status = 143  # This is how the shell reports SIGTERM.
start_watcher
before=$(stat -c '%i %y' $score)
deliver $copy "$bens"
wait_for grep -q 'was merged before' log
test "$(stat -c '%i %y' $score)" = "$before"

# A copy that's still open for writing is left until it's closed.
sed -i 's/bowing: up/bowing: hooked/' $score
exec 3> $copy
printf 'bar 1\n  ? tempo: 96\n  cello bowing: up\n' >&3
wait_for grep -q "it hasn't arrived in full" log
printf 'bar 2\n  viola fingering: 3\n  viola bowing: up\n' >&3
exec 3>&-
wait_for grep -q 'viola bowing: up' $score
printf 'bar 1\n  ? tempo: 96\n  cello bowing: hooked\nbar 2\n  viola fingering: 3\n  viola bowing: up\n' |
  diff - $score

# A sheet is settled beside the watcher, which goes on. A link to the saved list isn't a sheet.
deliver $score 'bar 1\n  ? Tempo: 104\n  ? tempo: 96\n'
wait_for grep -q 'bar 1, tempo: 104  OR  96' $list
sed '/104  OR  96/a => 100' $list > quartet/tuesday.txt
ln -s $list link.txt
"$PROGRAM" settle quartet link.txt --memory state/pencil 2>&1 | grep -q 'decide on a copy'
timeout 10 "$PROGRAM" settle quartet quartet/tuesday.txt --memory state/pencil > summary
echo '1 settled, 0 already settled, 0 refused' | diff - summary
grep -q '^None' $list
deliver $copy "$bens"
wait_for test ! -e $copy
printf 'bar 1\n  Tempo: 100\n' | diff - $score

# A copy with the score's very text goes on waiting, whatever is done to the score's metadata.
other='quartet/h (conflicted copy).txt'
deliver quartet/h.txt 'bar 1\n  tempo: 60\n'
deliver "$other" 'bar 1\n  tempo: 60\n'
wait_for grep -q "it's the same as its original" log
chmod 664 quartet/h.txt
touch quartet/h.txt
deliver quartet/later.txt 'bar 9\n  a: 1\n  a: 2\n'
wait_for grep -q 'bar 9, a: 1  OR  2' $list
test -e "$other"
deliver quartet/h.txt 'bar 1\n  tempo: 72\n'
wait_for grep -q 'bar 1, tempo: 60  OR  72' $list

# The watcher stops if its folder goes away.
mv quartet elsewhere
wait_for grep -q 'no such file or folder' log
status=0
wait $watcher || status=$?
test $status = 1
