// A model of the four players over several conflicts. Unlike pencil, it knows who really started
// from what.
import ./marks { Kind, Marks, Slot, Values, values_at }
import ./memory { Memory }

// There are few of these, so that the players often change the same one.
table Place   | bar: Str | kind: Kind | label: Str {
  tempo       | "1"      | :tempo     | "tempo"
  cello_tempo | "1"      | :tempo     | "cello tempo"
  bowing      | "1"      | :marking   | "cello bowing"
  next_tempo  | "2"      | :tempo     | "tempo"
  next_bowing | "2"      | :marking   | "cello bowing"
  fingering   | "2"      | :marking   | "viola fingering"
}

fn Place.slot(self) -> Slot { Slot { bar: @bar, kind: @kind, name: @label } }

type Word = up | down

type Edit =
  | write(Place)  // a value that was never used before
  | reuse(Place, Word)
  | erase(Place)
  | settle(keeps_first: Bool)  // every open disagreement

type Save = List<Edit> where 1 <= it.size <= 3
type Saves = List<Save> where 1 <= it.size <= 3
type SharedSaves = List<Save> where it.size <= 2

// What one player does out of the others' sight. The watcher may run on that player's machine.
data Branch { saves: Saves, is_watched: Bool }

// A late copy only arrives after the next round's shared saves.
data Loser { branch: Branch, is_late: Bool }

type Losers = List<Loser> where 1 <= it.size <= 3

// Everyone gets the shared saves, and then several players edit at once.
data Round { shared: SharedSaves, winner: Branch, losers: Losers }

type Rounds = List<Round> where 1 <= it.size <= 4

data ConflictCopy { name: Text, start: Marks, marks: Marks }

// One merge, and the version that its two sides really started from.
data Meeting { start: Marks, ours: Marks, theirs: Marks, merged: Marks, is_repeat: Bool }

// If `is_signed`, each save also adds more remarks than there are places, so it's plain which
// version it came from.
data Quartet {
  is_signed: Bool,
  memory: Memory = Memory.new(),
  original: Marks = Map(),
  seen: List<Marks> = [],
  meetings: List<Meeting> = [],
  number: Int = 0,
}

fn Quartet.unused_word(edit self) -> Text {
  @number += 1
  "{@number}"
}

fn only(take value: Text) -> Values { Set.of([value]) }

fn Quartet.sign(edit self, edit sheet: Marks) {
  for _ in 0..=Place.all.size {
    sheet[Slot { bar: "3", kind: :remark, name: "# {@unused_word()}" }] = only("")
  }
}

fn Quartet.saved(edit self, before: Marks, save: [Edit]) -> Marks {
  var sheet = copy before
  for change in save {
    match change {
      :write(place) => sheet[place.slot()] = only(@unused_word())
      :reuse(place, word) => sheet[place.slot()] = only(word.name)
      :erase(place) => _ = sheet.swap_remove(place.slot())
      :settle(keeps_first) => for slot in sheet.keys() {
        values = sheet[slot].keys().sorted()
        sheet[slot] = only(values[if keeps_first { 0 } else { values.size - 1 }])
      }
    }
  }

  if @is_signed { @sign(edit sheet) }
  sheet
}

// Each sweep loads the memory that the one before it saved.
fn Quartet.show(edit self, sheet: Marks) {
  @original = sheet
  @seen.push(sheet)
  @memory.see_original(sheet)
  @memory = Memory.decode(@memory.encode()) else panic("a saved memory opens")
}

fn Quartet.branch_off(edit self, start: Marks, branch: Branch) -> Marks {
  var sheet = copy start
  for save in branch.saves {
    sheet = @saved(sheet, save)
    if branch.is_watched { @show(sheet) }
  }

  sheet
}

fn Quartet.receive(edit self, arrived: ConflictCopy) {
  is_repeat = @memory.is_repeat(arrived.name, arrived.marks)
  merged = @memory.begin_merge(arrived.name, arrived.marks)
  @meetings.push(Meeting {
    start: arrived.start,
    ours: @original,
    theirs: arrived.marks,
    merged,
    is_repeat,
  })

  @show(merged)
}

fn play(rounds: [Round], is_signed: Bool) -> Quartet {
  var quartet = Quartet { is_signed }, late = List<ConflictCopy>()
  var first =
    quartet.saved(Map(), [:reuse(:tempo, :up), :reuse(:bowing, :down), :write(:fingering)])
  quartet.sign(edit first)
  quartet.show(first)

  for round in rounds {
    for save in round.shared { quartet.show(quartet.saved(quartet.original, save)) }
    for arrived in replace(edit late, []) { quartet.receive(arrived) }

    start = copy quartet.original
    var prompt = List<ConflictCopy>()
    for loser in round.losers {
      name = "copy {quartet.unused_word()}"
      made = ConflictCopy { name, start, marks: quartet.branch_off(start, loser.branch) }
      if loser.is_late { late.push(made) } else { prompt.push(made) }
    }

    quartet.show(quartet.branch_off(start, round.winner))
    for arrived in prompt { quartet.receive(arrived) }
  }

  for arrived in late { quartet.receive(arrived) }
  quartet
}

// NOTES.md: "If one side lacks a change that the starting point itself brought in, that's a
// disagreement. The first remembered version and pencil's own merges are exempt."
fn Quartet.may_be_unseen(self, meeting: Meeting, slot: Slot) -> Bool {
  at = @seen.find(meeting.start) else panic("the start was seen")
  if at == 0 or @meetings.any(earlier => earlier.merged == meeting.start) { return false }
  before = values_at(@seen[at - 1], slot)
  [meeting.ours, meeting.theirs].any(side => values_at(side, slot) == before)
    and before != values_at(meeting.start, slot)
}

test "where each save's origin is plain, a merge is the one that the players would make" (
  rounds: Rounds,
) {
  quartet = play(rounds, is_signed: true)
  for meeting in quartet.meetings {
    for place in Place.all {
      slot = place.slot()
      start = values_at(meeting.start, slot)
      (ours, theirs) = (values_at(meeting.ours, slot), values_at(meeting.theirs, slot))
      var both = ours.union(theirs)
      if ours.is_empty() != theirs.is_empty() { both.add("(erased)") }

      is_dispute = (ours != start and theirs != start) or quartet.may_be_unseen(meeting, slot)
      expect values_at(meeting.merged, slot)
        == if is_dispute { both } else if ours == start { theirs } else { ours }
    }

    for side in [meeting.ours, meeting.theirs] {
      expect side.all((slot, _) => slot.kind is not :remark or meeting.merged.has(slot))
    }
  }
}

test "however the players edit, a merge drops no tempo without a trace, and makes nothing up" (
  rounds: Rounds,
) {
  for meeting in play(rounds, is_signed: false).meetings {
    if meeting.is_repeat { continue }
    for place in Place.all {
      kept = values_at(meeting.merged, place.slot())
      offered = values_at(meeting.ours, place.slot()).union(values_at(meeting.theirs, place.slot()))
      expect kept.all(value => offered.has(value) or value == "(erased)")
      if place.kind is not :tempo { continue }

      for tempo in offered.difference(kept) {
        name = "# a merge dropped {place.label}: {tempo}"
        expect meeting.merged.has(Slot { bar: place.bar, kind: :remark, name })
      }
    }
  }
}
