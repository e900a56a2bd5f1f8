import ./samples { SampleLine, marks_of, text_of }

fn merged(start: Str, ours: Str, theirs: Str) -> Marks {
  merge(Start { marks: marks_of(start) }, marks_of(ours), marks_of(theirs))
}

test "changes to different instruments and bars both survive" {
  // If the erasure is at the end of its file, that side's changes there are disagreements.
  (ending, disputed) = each(
    ("bar 4; tempo: 72", ""),
    ("", "bar 1; cello bowing: down; bar 2; viola fingering: 1; viola fingering: (erased)"),
  )
  expect merged(
    "bar 1; cello bowing: down; viola bowing: down; bar 2; viola fingering: 1; {ending}",
    "bar 1; cello bowing: up; viola bowing: down; bar 2; {ending}",
    "bar 1; cello bowing: down; viola bowing: up; bar 2; viola fingering: 1; bar 3; tempo: 60; "
      + ending,
  ) == marks_of("bar 1; cello bowing: up; viola bowing: up; bar 3; tempo: 60; {ending}; {disputed}")
}

test "a file that's cut short keeps the other's remarks and changes, and its own earlier erasures" {
  expect merged(
    "bar 8; # a; a: 1; bar 9; a: 1; # b; bar 10; a: 1; # c; # d",
    "bar 8; # a; a: 1; bar 9; a: 2; # b; bar 10; a: 1; # c; b: 1",
    "bar 9; a: 1; b: 1; bar 10; half a li",
  ) == marks_of("bar 9; a: 2; b: 1; # b; bar 10; a: 1; a: (erased); b: 1; # c; half a li")
}

test "a cut inside the start's last bar is an edit" {
  (start, cut) = ("bar 1; a: 1; bar 2; a: 12; b: 1; bar 3; # a", "bar 1; a: 1; bar 2; a: 1")
  expect merged(start, start, cut) == marks_of(cut)
}

test "the same change on both sides isn't a disagreement" {
  expect merged("bar 1; tempo: 80", "bar 1; tempo: 96", "bar 1; Tempo 96")
    == marks_of("bar 1; tempo: 96")
}

test "two new tempos are both kept" {
  expect merged("bar 1; tempo: 80", "bar 1; tempo: 96", "bar 1; tempo: 104")
    == marks_of("bar 1; tempo: 96; tempo: 104")
}

test "one new tempo wins, and leaves a remark" {
  expected = marks_of("bar 1; tempo: 96; # a merge dropped tempo: 80")
  expect merged("bar 1; tempo: 80", "bar 1; tempo: 96", "bar 1; tempo: 80") == expected
  expect merged("bar 1; tempo: 80", "bar 1; tempo: 80", "bar 1; tempo: 96") == expected
}

test "erasing a marking that the other side changed is a disagreement" {
  expect merged("bar 1; cello bowing: down", "bar 1", "bar 1; cello bowing: up")
    == marks_of("bar 1; cello bowing: up; cello bowing: (erased)")
}

test "a disagreement that each side settled its own way is still open" {
  open = "bar 1; tempo: 96; tempo: 104"
  expect merged(open, "bar 1; tempo: 96", "bar 1; tempo: 104") == marks_of(open)
}

test "nobody wins a doubtful slot" {
  (down, up) = (marks_of("bar 1; cello bowing: down"), marks_of("bar 1; cello bowing: up"))
  expect merge(Start { marks: down, doubtful: Set.of(down.keys()) }, down, up)
    == marks_of("bar 1; cello bowing: down; cello bowing: up")
}

test "it doesn't matter which file the sync tool called the copy" (
  start: List<SampleLine>,
  ours: List<SampleLine>,
  theirs: List<SampleLine>,
) {
  set_time_limit(120s)
  expect merged(text_of(start), text_of(ours), text_of(theirs))
    == merged(text_of(start), text_of(theirs), text_of(ours))
}

fn merged_twice(start: Str, ours: Str, theirs: Str) -> Marks {
  var again = Start { marks: marks_of(start) }
  again.doubt_disagreements()
  merge(again, merged(start, ours, theirs), marks_of(theirs))
}

test "merging the copy a second time doesn't settle what the first merge reopened" {
  open = "bar 1; viola fingering: (erased); viola fingering: 1 3"
  expect merged_twice(open, "", "bar 1; viola fingering: 1 3") == marks_of(open)
}

test "merging the copy a second time loses nothing" (
  start: List<SampleLine>,
  ours: List<SampleLine>,
  theirs: List<SampleLine>,
) {
  set_time_limit(120s)
  twice = merged_twice(text_of(start), text_of(ours), text_of(theirs))
  for slot, values in merged(text_of(start), text_of(ours), text_of(theirs)) {
    expect values_at(twice, slot).has_all(values)
  }
}
