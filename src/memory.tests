import ./marks { values_at }
import ./samples { marks_of }

fn bar(text: Str) -> Marks { marks_of("bar 1; {text}") }

fn memory_of(texts: [Str]) -> Memory {
  var memory = Memory.new()
  for text in texts { memory.see_original(bar(text)) }
  memory
}

fn Memory.original_marks(self) -> Marks { @history.marks_of(@original) }

fn Memory.begin_receiving(edit self, name: Str, theirs: Marks) -> Marks {
  arrived = ConflictCopy { name, marks: theirs }
  @begin_merge(@original_marks(), arrived, @kind_of(arrived))
}

fn Memory.receive(edit self, name: Str, theirs: Marks) -> ignorable Marks {
  merged = @begin_receiving(name, theirs)
  @see_original(merged)
  merged
}

test "the same copy doesn't reopen a settled disagreement, whatever it's called" {
  var memory = memory_of(["a: 1; tempo 80", "a: 1; tempo 96"])
  theirs = bar("a: 1; tempo 104")
  expect memory.receive("copy", theirs) == bar("a: 1; tempo 96; tempo 104")

  settled = each("a: 1; tempo 96", "a: 1; tempo 104", "a: 1; tempo 80", "a: 2; tempo 100")
  memory.see_original(bar(settled))
  remark = if settled.ends_with("104") { "" } else { "# a merge dropped tempo: 104" }
  (name, added) = each(("copy", ""), ("renamed", remark))
  expect memory.receive(name, theirs) == bar("{settled}; {added}")
}

test "a renamed copy remarks on each tempo that the original lacks, and an erasure isn't one" {
  var memory = memory_of(["a: 1", "a: 2"])
  theirs = bar("a: 3; tempo 80; tempo 96; cello tempo: 80; bar 2; tempo: (erased); tempo 60")
  memory.receive("copy", theirs)
  memory.see_original(bar("a: 2; tempo 80"))
  remarks = "# a merge dropped tempo: 96; # a merge dropped cello tempo: 80"
  expect memory.receive("renamed", theirs)
    == bar("a: 2; tempo 80; {remarks}; bar 2; # a merge dropped tempo: 60")
}

test "a renamed copy's remark doesn't let the next copy overrule the original" {
  var memory = memory_of(["a: 1; tempo 80", "a: 1; tempo 96"])
  memory.receive("copy", bar("a: 1; tempo 104"))
  memory.see_original(bar("a: 2; b: 1; tempo 96"))
  memory.receive("renamed", bar("a: 1; tempo 104"))
  expect memory.receive("next", bar("a: 3; b: 1; tempo 96"))
    == bar("a: 2; a: 3; b: 1; tempo 96; # a merge dropped tempo: 104")
}

test "a receipt from an earlier pencil covers its copy, whatever that had settled" {
  var memory = memory_of(["a: 1", "a: 2"])
  memory.receive("copy", bar("a: 3"))
  again = ConflictCopy.of("copy", score.parse("bar 1\n  ? a: 3"))
  expect memory.kind_of(again) is :new
  memory.receipts[0].settled = none
  expect memory.kind_of(again) is :resent(_)
}

test "all four players' changes survive, whichever copy comes first" {
  var memory = memory_of(["a: 1; b: 1; c: 1; d: 1", "a: 2; b: 1; c: 1; d: 1"])
  copies = ["a: 1; b: 2; c: 1; d: 1", "a: 1; b: 1; c: 2; d: 1", "a: 1; b: 1; c: 1"]
  for index in each([0, 1, 2], [0, 2, 1], [1, 0, 2], [1, 2, 0], [2, 0, 1], [2, 1, 0]) {
    memory.receive("copy {index}", bar(copies[index]))
  }

  expect memory.original_marks() == bar("a: 2; b: 2; c: 2")
}

test "a new copy under an old name is merged" {
  var memory = memory_of(["a: 1", "a: 1; b: 1"])
  memory.receive("copy", bar("a: 1; c: 1"))
  expect memory.receive("copy", bar("a: 1; c: 1; d: 1")) == bar("a: 1; b: 1; c: 1; d: 1")
}

test "a settlement survives a copy that still has the disagreement" {
  var memory = memory_of(["a: 1; b: 1", "a: 1; b: 2"])
  memory.receive("first", bar("a: 1; b: 3"))
  memory.see_original(bar("a: 1; b: 2"))
  expect memory.receive("second", bar("a: 2; b: 2; b: 3")) == bar("a: 2; b: 2")
}

test "opposite settlements meet, even if an earlier save had one of them" {
  var memory = memory_of(["a: 1; b: 1", "a: 2; b: 1", "a: 2; b: 2"])
  expect memory.receive("first", bar("a: 3; b: 1")) == bar("a: 2; a: 3; b: 2")
  (ours, theirs) = each(("a: 3", "a: 2"), ("a: 2", "a: 3"))
  memory.see_original(bar("{ours}; b: 2; c: 1"))
  expect memory.receive("second", bar("{theirs}; b: 2; d: 1"))
    == bar("a: 2; a: 3; b: 2; c: 1; d: 1")
}

test "a settlement that leads back to an old version isn't overruled by a new value" {
  var memory = memory_of(["a: 1; b: 1", "a: 2; b: 2"])
  memory.receive("first", bar("a: 3; b: 1"))
  for text in ["a: 2; b: 2; c: 1", "a: 2; b: 2"] { memory.see_original(bar(text)) }
  expect memory.receive("second", bar("a: 4; b: 2")) == bar("a: 2; a: 4; b: 2")
}

test "a copy of an old version that came back for a while doesn't end a disagreement" {
  var memory = memory_of(["a: 1", "a: 2"])
  open = memory.receive("first", bar("a: 3"))
  memory.see_original(bar("a: 1"))
  memory.see_original(open)
  expect memory.receive("late", bar("a: 1")) == bar("a: 1; a: 2; a: 3")
}

test "a merge that comes back as a conflict copy is merged again" {
  var memory = memory_of(["a: 1"])
  theirs = bar("a: 1; b: 1")
  expect memory.is_ahead_of_original(theirs)
  expect memory.receive("early", theirs) == theirs

  memory.see_original(bar("a: 1; c: 1"))
  expect not memory.is_ahead_of_original(theirs)
  expect memory.receive("displaced", theirs) == bar("a: 1; b: 1; c: 1")
}

test "an old version that displaces a player's saves, and is then edited, doesn't undo them" {
  saves = ["a: 1; b: 1", "a: 1; b: 1; c: 1", "a: 1; b: 1; c: 1; d: 1"]
  var memory = memory_of(["a: 1", saves[0], saves[1], saves[2], "a: 1", "a: 1; e: 1"])
  expect memory.receive("displaced", bar(saves[2]))
    == bar("{saves[2]}; b: (erased); c: (erased); e: 1")
}

test "an old version that was edited and lost doesn't undo the saves that it displaced" {
  saves = ["a: 1; b: 1", "a: 1; b: 1; c: 1"]
  var memory = memory_of(["a: 1", saves[0], saves[1], "a: 1", "a: 1; e: 1", "{saves[1]}; d: 1"])
  expect memory.receive("displaced", bar("a: 1; e: 1"))
    == bar("{saves[1]}; b: (erased); c: (erased); d: 1; e: 1")
}

test "deleting both sides of a disagreement with an erasure is a settlement too" {
  var memory = memory_of(["a: 1; b: 1", "b: 1; c: 1", "b: 1; c: 1; d: 1"])
  expect memory.receive("first", bar("a: 2; b: 1")) == bar("a: 2; a: (erased); b: 1; c: 1; d: 1")
  memory.see_original(bar("a: 2; b: 1; c: 1; d: 1; e: 1"))
  expect memory.receive("second", bar("b: 1; c: 1; d: 1; f: 1"))
    == bar("a: 2; a: (erased); b: 1; c: 1; d: 1; e: 1; f: 1")
}

test "a renamed copy is a repeat if its side won, and the players went on from there" {
  var memory = memory_of(["a: 1", "a: 2"])
  memory.receive("copy", bar("a: 3"))
  for text in ["a: 3", "a: 3; b: 1", "a: 4; b: 1"] { memory.see_original(bar(text)) }
  expect memory.receive("renamed", bar("a: 3")) == bar("a: 4; b: 1")
}

test "an erasure that's moved aside survives a winner that still has the marking" {
  var memory = memory_of(["a: 1; b: 1", "a: 1; b: 1; c: 1"])
  theirs = bar("a: 1; c: 1; d: 1; e: 1")
  expect memory.receive("copy", theirs) == theirs
  memory.see_original(bar("a: 1; b: 1; c: 1; d: 1; e: 1; f: 1"))
  expect memory.receive("displaced", theirs) == bar("a: 1; c: 1; d: 1; e: 1; f: 1")
}

test "a renamed copy is merged if the original had its markings and then changed one, but only once" {
  var memory = memory_of(["a: 1", "a: 2"])
  memory.receive("copy", bar("a: 3"))
  for text in ["a: 3", "a: 4"] { memory.see_original(bar(text)) }
  expect memory.receive("renamed", bar("a: 3")) == bar("a: 3; a: 4")
  memory.see_original(bar("a: 4"))
  expect memory.receive("renamed again", bar("a: 3")) == bar("a: 4")
}

test "a merge that was edited before it was recorded isn't settled by the second try" {
  var memory = memory_of(["a: 1; a: 2; b: 1", "a: 1; b: 1; c: 1"])
  theirs = bar("a: 2; b: 1; d: 1")
  expect memory.begin_receiving("copy", theirs) == bar("a: 1; a: 2; b: 1; c: 1; d: 1")
  edited = bar("a: 1; a: 2; b: 1; c: 1; d: 1; e: 1")
  memory.see_original(edited)
  expect memory.receive("copy", theirs) == edited
}

test "a repeat doesn't stop a later version with its markings from being merged" {
  var memory = memory_of(["a: 1; b: 1", "a: 2; b: 1"])
  theirs = bar("a: 1; b: 2")
  memory.receive("copy", theirs)
  memory.see_original(theirs)
  memory.receive("copy", theirs)
  memory.see_original(bar("a: 2; b: 3"))
  expect memory.receive("displaced", theirs) == bar("a: 2; b: 2; b: 3")
}

test "erasing most of a file isn't undone without a word" {
  (cleared, edited) = ("a: 1", "a: 1; b: 1; c: 1; d: 1")
  (ours, theirs) = each((cleared, edited), (edited, cleared))
  var memory = memory_of(["a: 1; b: 1; c: 1", ours])
  expect memory.receive("copy", bar(theirs))
    == bar("a: 1; b: 1; b: (erased); c: 1; c: (erased); d: 1")
}

test "two files that were begun separately don't erase each other's markings" {
  var memory = memory_of(["# Haydn; a: 1; b: 1; c: 1", "# Haydn; a: 1; b: 1; c: 1; d: 1"])
  expect memory.receive("copy", bar("# Haydn; e: 1; f: 1"))
    == bar("# Haydn; a: 1; b: 1; c: 1; d: 1; e: 1; f: 1")
}

test "a merge that was never written doesn't count" {
  var memory = memory_of(["a: 1", "a: 1; b: 1"])
  _ = memory.begin_receiving("copy", bar("a: 1; c: 1"))
  memory.see_original(bar("a: 1; b: 2"))
  expect memory.receive("copy", bar("a: 1; c: 1")) == bar("a: 1; b: 2; c: 1")
}

test "damaged memory is refused, or at least doesn't crash a merge" (position: u16, byte: u8) {
  var memory = memory_of(["a: 1", "a: 1; b: 1"])
  memory.receive("copy", bar("a: 1; c: 1"))
  var saved = memory.encode()
  expect Memory.decode(saved) == memory

  saved[Int(position) % saved.size] = byte
  if Memory.decode(saved) is some(decoded) {
    var damaged = copy decoded
    damaged.receive("other", bar("a: 2"))
  }
}

// A legacy pencil read this file's coda as part of bar 1.
fn with_coda(lines: Str) -> Text {
  "bar 1; {lines}; # a; # b; # c;bar 40 (coda); viola bowing: up"
}

// It saved this after seeing "cello bowing: down; tempo: 80", and then the bowing changed to up.
const legacy_edited: [u8] = embed "legacy_memories/edited.bin"

fn opened(saved: [u8]) -> Memory { Memory.decode(saved) else panic("a legacy memory opens") }

test "a copy of an older legacy version doesn't undo a change that it never saw" {
  var memory = opened(legacy_edited)
  memory.see_original(marks_of(with_coda("cello bowing: up; tempo: 80")))
  later = each("", "; # ann")
  memory.see_original(marks_of(with_coda("cello bowing: up; tempo: 80{later}")))
  expect memory.receive("copy", marks_of(with_coda("cello bowing: down; tempo: 80; # ben")))
    == marks_of(with_coda("cello bowing: up; cello bowing: down; tempo: 80; # ben{later}"))
}

test "a new marking isn't taken for one that a legacy version has under the wrong bar" {
  var memory = opened(legacy_edited)
  memory.see_original(marks_of(with_coda("cello bowing: up; tempo: 80; # ann")))
  theirs = "cello bowing: up; tempo: 80; viola bowing: up"
  expect memory.receive("copy", marks_of(with_coda(theirs)))
    == marks_of(with_coda("{theirs}; viola bowing: (erased); # ann"))
}

test "a copy doesn't undo a change that a legacy version has under the wrong bar" {
  // A legacy pencil would have saved the same memory if the cello's bowing had been in the coda.
  var memory = opened(legacy_edited)
  for added in ["", "; # ann"] {
    memory.see_original(marks_of(with_coda("tempo: 80{added}") + "; cello bowing: up"))
  }

  expect memory.receive("copy", marks_of(with_coda("tempo: 80") + "; cello bowing: down"))
    == marks_of(with_coda("tempo: 80; # ann") + "; cello bowing: up; cello bowing: down")
}

test "legacy versions raise no doubts once the players have moved on" {
  var memory = opened(legacy_edited)
  for added in ["", "; # all", "; # all; # ann"] {
    memory.see_original(marks_of(with_coda("cello bowing: up; tempo: 80{added}")))
  }

  theirs = "cello bowing: down; tempo: 80; # all"
  expect memory.receive("copy", marks_of(with_coda(theirs)))
    == marks_of(with_coda("{theirs}; # ann"))
}

// A model of two players, which knows who really started from what. It keeps a number for each of a
// few markings, and each edit writes a number that was never used before.
type Place = Int where 0 <= it < 6
type Save = List<Place> where 1 <= it.size <= 3
type Saves = List<Save> where 1 <= it.size <= 4
type Bowings = Map<Int, Int>

fn marks_of_bowings(bowings: Bowings) -> Marks {
  marks_of(bowings.map((place, number) => "bar {place}; bowing: {number}").join(";"))
}

fn play(start: Bowings, saves: Saves, edit number: Int) -> List<Bowings> {
  var bowings = copy start, versions = List<Bowings>()
  for save in saves {
    for place in save {
      number += 1
      bowings[place] = number
    }

    versions.push(bowings)
  }

  versions
}

test "no new marking is lost, on whichever machine the watcher runs" (
  shared_saves: Saves,
  our_saves: Saves,
  their_saves: Saves,
  sees_ours: Bool,
  sees_theirs: Bool,
) {
  var number = 0, memory = Memory.new()
  agreed = play(Map(), shared_saves, edit number)
  start = agreed[agreed.size - 1]
  our_versions = play(start, our_saves, edit number)
  their_versions = play(start, their_saves, edit number)
  (ours, theirs) = (our_versions[our_saves.size - 1], their_versions[their_saves.size - 1])

  var seen = copy agreed
  if sees_theirs { seen.extend(their_versions) }
  if sees_ours { seen.extend(our_versions) } else { seen.push(ours) }
  for bowings in seen { memory.see_original(marks_of_bowings(bowings)) }
  merged = memory.receive("copy", marks_of_bowings(theirs))

  for place in 0..6 {
    kept = values_at(merged, marks.Slot { bar: "{place}", kind: :marking, name: "bowing" })
    for side in [ours, theirs] {
      if side.get(place) is some(written) and start.get(place) != written {
        expect kept.has("{written}")
      }
    }

    if ours.get(place) == theirs.get(place) {
      expect kept.size == if ours.has(place) { 1 } else { 0 }
    }
  }
}

type Choices = List<Bool> where 1 <= it.size <= 12

test "however many of the first markings one player erases, none comes back without a word" (
  erases: Choices,
  others_saves: Saves,
  is_in_copy: Bool,
  sees_loser: Bool,
) {
  var first: Bowings = Map.of_pairs([(erases.size, 0)]), cleared = copy first
  for place, is_erased in erases {
    first[place] = 0
    if not is_erased { cleared[place] = 0 }
  }

  var number = 0, memory = Memory.new()
  (edited, erasing) = (play(first, others_saves, edit number), [cleared])
  (winning, losing) = if is_in_copy {
    (edited, copy erasing[..])
  } else {
    (copy erasing[..], edited)
  }

  memory.see_original(marks_of_bowings(first))
  for bowings in if sees_loser { losing + winning } else { winning } {
    memory.see_original(marks_of_bowings(bowings))
  }

  merged = memory.receive("copy", marks_of_bowings(losing[losing.size - 1]))
  for place, is_erased in erases {
    kept = values_at(merged, marks.Slot { bar: "{place}", kind: :marking, name: "bowing" })
    if is_erased { expect kept.is_empty() or kept.has("(erased)") }
  }
}

// The lines of each bar, from bar 8 on, so that the numbers gain a digit.
type Bars = List<Set<BarLine>> where 1 <= it.size <= 4

table BarLine | text: Str {
  tempo       | "  tempo: 104\n"
  rival_tempo | "  ? tempo: 96\n"
  bowing      | "  bowing: up\n"
  remark      | "  # calm\n"
}

test "wherever a file is cut before the last bar, all that the other has is kept" (
  bars: Bars,
  is_in_copy: Bool,
  sees_loser: Bool,
) {
  set_time_limit(120s)
  var text = "Haydn\nop. 76\n"
  for at, lines in bars {
    text.add("bar {8 + at}\n{lines.map(line => line.text).join("")}")
  }

  text.add("bar 20\n  bowing: ")
  (start, whole) = (marks_of("{text}up"), marks_of("{text}up; fingering: 1"))

  for end in 1..=text.size {
    cut = marks_of(text[..end])
    (ours, theirs) = if is_in_copy { (whole, cut) } else { (cut, whole) }
    var memory = Memory.new()
    memory.see_original(start)
    if sees_loser { memory.see_original(theirs) }
    memory.see_original(ours)
    merged = memory.receive("copy", theirs)

    // NOTES.md has other rules on what's listed for a file that has lost most of its markings.
    has_most = 2 * start.count((slot, values) => values_at(cut, slot) == values) > start.size
    for slot, values in whole {
      expect values_at(merged, slot).has_all(values)
      if has_most and slot.kind is not :remark and values_at(cut, slot) != values_at(start, slot) {
        expect merged[slot].size > 1
      }
    }
  }
}

// A model of players who settle one bowing. It knows whose choices each of them had seen.
type Pick = first | last | new_value | erasure
type Additions = Int where 0 <= it <= 2

// A save that's made from one of the originals in which the bowing was open. It either arrives as a
// copy, or takes the original's place and has that moved aside.
data Attempt { start: u8, pick: Pick?, additions: Additions, displaces: Bool }

type Attempts = List<Attempt> where 1 <= it.size <= 4

// A file, and the choices that have gone into it, each by the number of its attempt.
data Known { marks: Marks, choices: Set<Int> = Set() }

const bowing = Slot { bar: "1", kind: :marking, name: "bowing" }

fn added(count: Additions, by: Str) -> Text {
  List.filled_by(count, at => "; {by} {at}: 1").join("")
}

fn Attempt.made_from(self, start: Known, number: Int) -> Known {
  var file = Known {
    ..start,
    marks: marks.with_changes(start.marks, bar(added(@additions, "{number}"))),
  }

  pick = @pick else return file
  sides = start.marks[bowing].keys().sorted()
  file.choices.add(number)
  match pick {
    :first => file.marks[bowing] = Set.of([sides[0]])
    :last => file.marks[bowing] = Set.of([sides[sides.size - 1]])
    :new_value => file.marks[bowing] = Set.of(["new {number}"])
    :erasure => _ = file.marks.swap_remove(bowing)
  }

  file
}

fn bowings_in(file: Marks) -> Set<Text> { file.get(bowing) else Set.of([merge.erased]) }

fn check_choices(was_bowed: Bool, anns: Additions, bens: Additions, attempts: [Attempt]) {
  first = if was_bowed { "x: 1; y: 1; bowing: hooked" } else { "x: 1; y: 1" }
  var memory = memory_of([first, "x: 1; y: 1; bowing: up{added(anns, "ann")}"])
  var original = Known {
    marks: memory.receive("ben", bar("x: 1; y: 1; bowing: down{added(bens, "ben")}")),
  }

  var open: List<Known> = [original], standing = Map<Int, Set<Text>>()
  for number, attempt in attempts {
    start = open[Int(attempt.start) % open.size]
    file = attempt.made_from(start, number)
    if file == start { continue }
    if attempt.pick is not none {
      standing.retain((earlier, _) => not start.choices.has(earlier))

      // NOTES.md: erasing what an earlier version lacked can look like never having seen it.
      if was_bowed or file.marks.has(bowing) { standing[number] = bowings_in(file.marks) }
    }

    var merged = copy file.marks
    if attempt.displaces { memory.see_original(file.marks) }
    if not attempt.displaces or start != original {
      (ours, theirs) = if attempt.displaces {
        (file.marks, original.marks)
      } else {
        (original.marks, file.marks)
      }

      settled = if theirs.get(bowing)?.size == 1 { Set.of([bowing]) } else { Set<Slot>() }
      arrived = ConflictCopy { name: "copy {number}", marks: theirs, settled }
      kind = memory.kind_of(arrived)

      // README.md: a settlement that's just like a merged copy is taken for a repeat of it.
      if not attempt.displaces and kind is not :new { _ = standing.swap_remove(number) }
      merged = memory.begin_merge(ours, arrived, kind)
      memory.see_original(merged)
    }

    original = Known { marks: merged, choices: original.choices.union(file.choices) }
    if bowings_in(merged).size > 1 { open.push(original) }
    for _, chosen in standing { expect bowings_in(merged).has_all(chosen) }
  }
}

test "a choice stays in the file until someone who has seen it chooses" (
  was_bowed: Bool,
  anns: Additions,
  bens: Additions,
  attempts: Attempts,
) {
  check_choices(was_bowed, anns, bens, attempts)
}

test "so do two opposite choices, whoever comes after them" (
  was_bowed: Bool,
  additions: [Additions; 4],
  second_displaces: Bool,
  attempts: Attempts,
) {
  opposite = [
    Attempt { start: 0, pick: :first, additions: additions[2], displaces: true },
    Attempt { start: 0, pick: :last, additions: additions[3], displaces: second_displaces },
  ]

  check_choices(was_bowed, additions[0], additions[1], opposite + attempts)
}

test "a choice is kept even if the merge that took it in had to leave the bowing open" {
  check_choices(false, 1, 2, [
    Attempt { start: 0, pick: none, additions: 1, displaces: true },
    Attempt { start: 0, pick: :first, additions: 0, displaces: false },
    Attempt { start: 0, pick: :last, additions: 0, displaces: false },
  ])
}

test "opposite choices are kept even if the merge that reopened them was moved aside" {
  check_choices(false, 0, 1, [
    Attempt { start: 0, pick: :first, additions: 0, displaces: true },
    Attempt { start: 0, pick: :last, additions: 1, displaces: false },
    Attempt { start: 0, pick: none, additions: 1, displaces: true },
    Attempt { start: 0, pick: :new_value, additions: 0, displaces: false },
  ])
}
