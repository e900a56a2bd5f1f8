import ./doubt
import ./merge { Start }
import ./samples { SampleLine, marks_of, text_of }

// Each text is the lines of bar 1. Version n is the nth.
fn history_of(texts: [Str]) -> History {
  var history = History.new()
  for text in texts { _ = history.add(bar(text), history.closest(bar(text))) }
  history
}

fn bar(text: Str) -> Marks { marks_of("bar 1; {text}") }

fn History.start_for(edit self, ours: VersionId, theirs: VersionId) -> Start {
  conflict = @start_conflict(ours, theirs)
  doubt.start_of(self, conflict)
}

fn start_of(texts: [Str], ours: VersionId, theirs: VersionId) -> Start {
  var history = history_of(texts)
  history.start_for(ours, theirs)
}

test "a copy starts from the closest version, and not the latest" {
  start = start_of(
    ["a: 1", "a: 1; b: 1", "a: 1; b: 1; c: 1", "a: 2; b: 1; c: 1", "a: 1; b: 1; d: 1"],
    4,
    5,
  )
  expect start == Start { marks: bar("a: 1; b: 1") }
}

test "a tie goes to the older version, so that two new tempos meet" {
  start = start_of(["a: 1; tempo 80", "a: 1; tempo 96", "a: 2; tempo 96", "a: 1; tempo 104"], 3, 4)
  expect start.marks == bar("a: 1; tempo 80")
}

test "the saves that led to the copy aren't its starting point" {
  start = start_of(
    ["a: 1", "a: 1; b: 1", "a: 1; b: 1; c: 1", "a: 1; b: 1; c: 1; d: 1", "a: 1; e: 1"],
    5,
    4,
  )
  expect start.marks == bar("a: 1")
}

test "the original isn't its own starting point, even if both sides made the same change" {
  start = start_of(["a: 1; tempo 80", "a: 2; tempo 96", "a: 2; tempo 104"], 2, 3)
  expect start.marks == bar("a: 1; tempo 80")
}

test "with nothing older to go by, the start is blank, even for a second copy" {
  var history = history_of(["a: 1; b: 1; c: 1", "a: 1; b: 1; d: 1", "a: 1; b: 1; e: 1"])
  expect history.start_for(1, 2) == Start {}
  merged = history.add(bar("a: 1; b: 1; c: 1; d: 1"), 1, is_merge: true)
  expect history.start_for(merged, 3) == Start {}
}

test "an old version that comes back in place of the copy doesn't undo it" {
  var history = history_of(["a: 1", "a: 1; b: 1", "a: 1; b: 1; c: 1"])
  back = history.add(bar("a: 1"), 3)
  expect history.start_for(back, 3).marks == bar("a: 1")
}

test "a marking that the copy may never have seen is doubtful" {
  // The copy comes from "a b c", which arrived together with d.
  start = start_of(
    ["a: 1", "a: 1; b: 1; c: 1; d: 1", "a: 1; b: 1; c: 1; d: 1; e: 1", "a: 2; b: 1; c: 1"],
    3,
    4,
  )
  expect start.doubtful.keys() == bar("d: 1").keys()
}

test "every version reads back, and distances match a plain count" (
  files: List<List<SampleLine>>,
  target_file: List<SampleLine>,
) {
  all = files.map(file => marks_of(text_of(file)))
  target = marks_of(text_of(target_file))
  var history = History.new()
  for each_marks in all { _ = history.add(each_marks, history.closest(each_marks)) }

  distances = history.distances(target)
  for index, expected in all {
    expect history.marks_of(index + 1) == expected
    slots = Set.of(expected.keys() + target.keys())
    expect distances[index + 1] == slots.count(slot => expected.get(slot) != target.get(slot))
  }

  expect distances[history.closest(target)] == distances.min()
}
