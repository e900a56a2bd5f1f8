// A model of the four players over several conflicts. Unlike pencil, it knows who really started
// from what.
import ./marks { Kind, Marks, Slot, Values, values_at }
import ./memory { ConflictCopy, Memory }
import ./samples { with_remarks_on }

// There are few of these, so that the players often change the same one.
table Place   | bar: Str | kind: Kind | label: Str {
  tempo       | "1"      | :tempo     | "tempo"
  cello_tempo | "1"      | :tempo     | "cello tempo"
  bowing      | "1"      | :marking   | "cello bowing"
  next_tempo  | "2"      | :tempo     | "tempo"
  next_bowing | "2"      | :marking   | "cello bowing"
  fingering   | "2"      | :marking   | "viola fingering"
}

fn Place.slot(self) -> Slot { Slot { bar: @bar, kind: @kind, name: @label } }

type Word = up | down
type Age = Int where 1 <= it <= 3

type Edit =
  | write(Place)  // a value that was never used before
  | reuse(Place, Word)
  | erase(Place)
  | settle(keeps_first: Bool)  // every open disagreement
  | restore(age: Age)          // every place, as it was in an earlier version

type Save = List<Edit> where 1 <= it.size <= 3
type Saves = List<Save> where 1 <= it.size <= 3
type SharedSaves = List<Save> where it.size <= 2

// What one player does out of the others' sight. The watcher may run on that player's machine.
data Branch { saves: Saves, is_watched: Bool }

// A late copy only arrives after the next round's shared saves.
data Loser { branch: Branch, is_late: Bool }

type Losers = List<Loser> where 1 <= it.size <= 3

// Everyone gets the shared saves, and then several players edit at once.
data Round { shared: SharedSaves, winner: Branch, losers: Losers }

type Rounds = List<Round> where 1 <= it.size <= 4

// The version that a player really started from, and how much had happened by then.
data Fork { marks: Marks, earlier: List<Marks>, changes_made: Size }

data Delivery { file: ConflictCopy, start: Fork, versions_seen: Size }

// The saves in one branch have the same author.
data Change { author: Text, slot: Slot, values: Values }

// One merge, and every change that was made between its start and its end.
data Meeting {
  name: Text,
  start: Fork,
  changes: List<Change>,
  versions_seen: Size,
  ours: Marks,
  theirs: Marks,
  merged: Marks,
  is_repeat: Bool,
  has_later_twin: Bool,  // the original has had just the copy's markings since the copy was made
}

// If `is_signed`, each save also adds more remarks than there are places, so it's plain which
// version it came from. If `resends`, every copy comes again after each later save and merge.
data Quartet {
  is_signed: Bool,
  resends: Bool,
  memory: Memory = Memory.new(),
  original: Marks = Map(),
  seen: List<Marks> = [],
  changes: List<Change> = [],
  meetings: List<Meeting> = [],
  number: Int = 0,
}

fn Quartet.unused_word(edit self) -> Text {
  @number += 1
  "{@number}"
}

fn only(take value: Text) -> Values { Set.of([value]) }

fn Quartet.sign(edit self, edit score: Marks) {
  for _ in 0..=Place.all.size {
    score[Slot { bar: "3", kind: :remark, name: "# {@unused_word()}" }] = only("")
  }
}

fn Quartet.fork(self) -> Fork {
  Fork { marks: @original, earlier: @seen, changes_made: @changes.size }
}

fn Quartet.saved(edit self, start: Fork, before: Marks, save: [Edit]) -> Marks {
  var score = copy before
  for change in save {
    match change {
      :write(place) => score[place.slot()] = only(@unused_word())
      :reuse(place, word) => score[place.slot()] = only(word.name)
      :erase(place) => _ = score.swap_remove(place.slot())
      :settle(keeps_first) => for slot in score.keys() {
        values = score[slot].keys().sorted()
        score[slot] = only(values[if keeps_first { 0 } else { values.size - 1 }])
      }
      :restore(age) => for place in Place.all {
        values = values_at(start.earlier[max(start.earlier.size - 1 - age, 0)], place.slot())
        if values.is_empty() {
          _ = score.swap_remove(place.slot())
        } else {
          score[place.slot()] = values
        }
      }
    }
  }

  if @is_signed { @sign(edit score) }
  score
}

// Each sweep loads the memory that the one before it saved.
fn Quartet.show(edit self, score: Marks) {
  @original = score
  @seen.push(score)
  @memory.see_original(score)
  @memory = Memory.decode(@memory.encode()) else panic("a saved memory opens")
  if @resends { @resend_all() }
}

fn merge_repeat(edit remembered: Memory, ours: Marks, repeat: ConflictCopy) -> Marks {
  kind = remembered.kind_of(repeat)
  expect kind is not :new
  remembered.begin_merge(ours, repeat, kind)
}

fn Quartet.resend_all(edit self) {
  for meeting in @meetings {
    // Under a new name, it could be a later version of the original that has lost a conflict.
    first = @meetings.first_where(other => other.theirs == meeting.theirs) else meeting
    may_be_renamed = not @seen[first.versions_seen..].has(meeting.theirs)
    var again = ConflictCopy { name: meeting.name, marks: meeting.theirs }
    if may_be_renamed and @seen.size % 2 == 0 {
      renamed = ConflictCopy { ..again, name: "again {@seen.size}" }
      remarked = with_remarks_on(meeting.theirs, @original)
      var trial = copy @memory
      expect merge_repeat(edit trial, @original, renamed) == remarked

      // The season only goes on from there if it leaves no remark, so that it can be compared.
      if remarked == @original { again = renamed }
    }

    expect merge_repeat(edit @memory, @original, again) == @original
    @memory.see_original(@original)
  }
}

fn Quartet.branch_off(edit self, start: Fork, branch: Branch) -> Marks {
  author = @unused_word()
  var score = copy start.marks
  for save in branch.saves {
    before = replace(edit score, @saved(start, score, save))
    for place in Place.all {
      values = values_at(score, place.slot())
      if values == values_at(before, place.slot()) { continue }
      @changes.push(Change { author, slot: place.slot(), values })
    }

    if branch.is_watched { @show(score) }
  }

  score
}

fn Quartet.receive(edit self, arrived: Delivery) {
  kind = @memory.kind_of(arrived.file)
  merged = @memory.begin_merge(@original, arrived.file, kind)
  @meetings.push(Meeting {
    name: arrived.file.name,
    start: arrived.start,
    changes: @changes[arrived.start.changes_made..],
    versions_seen: @seen.size,
    ours: @original,
    theirs: arrived.file.marks,
    merged,
    is_repeat: kind is not :new,
    has_later_twin: @seen[arrived.versions_seen..].has(arrived.file.marks),
  })

  @show(merged)
}

fn play(rounds: [Round], is_signed: Bool, resends: Bool = false) -> Quartet {
  var quartet = Quartet { is_signed, resends }, late = List<Delivery>()
  var first = quartet.saved(quartet.fork(), Map(), [
    :reuse(:tempo, :up),
    :reuse(:bowing, :down),
    :write(:fingering),
  ])
  quartet.sign(edit first)
  quartet.show(first)

  for round in rounds {
    for save in round.shared {
      _ = quartet.branch_off(quartet.fork(), Branch { saves: [save], is_watched: true })
    }

    for arrived in replace(edit late, []) { quartet.receive(arrived) }

    start = quartet.fork()
    var prompt = List<Delivery>()
    for loser in round.losers {
      name = "copy {quartet.unused_word()}"
      file = ConflictCopy { name, marks: quartet.branch_off(start, loser.branch) }
      made = Delivery { file, start, versions_seen: quartet.seen.size }
      if loser.is_late { late.push(made) } else { prompt.push(made) }
    }

    quartet.show(quartet.branch_off(start, round.winner))
    for arrived in prompt { quartet.receive(arrived) }
  }

  for arrived in late { quartet.receive(arrived) }
  quartet
}

// NOTES.md: "If one side lacks a change that the starting point itself brought in, that's a
// disagreement. The first remembered version and pencil's own merges are exempt."
fn Quartet.may_be_unseen(self, meeting: Meeting, slot: Slot) -> Bool {
  Fork { marks: start, earlier, .. } = meeting.start
  if earlier.size == 1 or @meetings.any(other => other.merged == start) { return false }
  before = values_at(earlier[earlier.size - 2], slot)
  [meeting.ours, meeting.theirs].any(side => values_at(side, slot) == before)
    and before != values_at(start, slot)
}

// NOTES.md: "If the starting point's value has since been one side of a disagreement", it may be
// one again.
fn Quartet.was_disputed_since(self, meeting: Meeting, slot: Slot) -> Bool {
  start = meeting.start.marks.get(slot) else only("(erased)")
  @versions_since(meeting).any(version => settles(start, values_at(version, slot)))
}

// README.md: a file that's older than a merge which reopened a disagreement, or kept it open though
// its copy had taken a side, doesn't settle it.
fn Quartet.has_unseen_choice(self, meeting: Meeting, slot: Slot) -> Bool {
  open = values_at(meeting.start.marks, slot)
  open.size > 1 and values_at(meeting.ours, slot) == open and @meetings.any(other => {
    chosen = other.theirs.get(slot) else only("(erased)")
    meeting.start.earlier.size <= other.versions_seen < meeting.versions_seen
      and values_at(other.merged, slot) == open
      and (values_at(other.ours, slot) != open or (chosen != open and open.has_all(chosen)))
  })
}

// NOTES.md: that can also go for a disagreement that a player has put back by hand.
fn Meeting.is_reopened_by_hand(self, slot: Slot) -> Bool {
  open = values_at(@start.marks, slot)
  open.size > 1 and @changes.any(change => change.slot == slot and change.values == open)
}

fn Quartet.versions_since(self, meeting: Meeting) -> List<Marks> {
  (from, to) = (meeting.start.earlier.size, meeting.versions_seen)
  copies = @meetings.filter(other => from <= other.versions_seen <= to).map(other => other.theirs)
  @seen[from..to] + copies
}

fn tempos_in(score: Marks, bar: Str) -> Values {
  places = Place.all.filter(place => place.kind is :tempo and place.bar == bar)
  Set.of(places.flat_map(place => values_at(score, place.slot()).keys()))
    .difference(only("(erased)"))
}

// NOTES.md: "The same goes for a bar's tempos under different names."
fn Quartet.may_be_settled_apart(self, meeting: Meeting, slot: Slot) -> Bool {
  (ours, theirs) = (tempos_in(meeting.ours, slot.bar), tempos_in(meeting.theirs, slot.bar))
  if slot.kind is not :tempo or not meeting.start.marks.has(slot) { return false }
  if ours.size != 1 or theirs.size != 1 or ours == theirs { return false }
  start = tempos_in(meeting.start.marks, slot.bar)
  start.size > 1
    or @versions_since(meeting).any(version => settles(start, tempos_in(version, slot.bar)))
}

// Returns 0 if there are no markings.
fn last_bar(score: Marks) -> Int {
  Place.all.filter(place => score.has(place.slot())).map(place => place.number()).max() else 0
}

fn Place.number(self) -> Int { @bar.to_int() else panic("each place's bar is a number") }

// README.md: a file that stops before the starting point's last bar may have been cut short.
fn Meeting.may_be_cut_off(self, place: Place) -> Bool {
  start = @start.marks.get(place.slot()) else return false
  [@ours, @theirs].any(side => {
    last_bar(side) < last_bar(@start.marks)
      and last_bar(side) <= place.number()
      and values_at(side, place.slot()) != start
  })
}

test "where each save's origin is plain, a merge is the one that the players would make" (
  rounds: Rounds,
) {
  quartet = play(rounds, is_signed: true)
  for meeting in quartet.meetings {
    for place in Place.all {
      slot = place.slot()
      start = values_at(meeting.start.marks, slot)
      (ours, theirs) = (values_at(meeting.ours, slot), values_at(meeting.theirs, slot))
      var both = ours.union(theirs)
      if ours.is_empty() != theirs.is_empty() { both.add("(erased)") }

      kept = values_at(meeting.merged, slot)
      if kept == both and quartet.was_disputed_since(meeting, slot) { continue }
      if kept == both and quartet.may_be_settled_apart(meeting, slot) { continue }
      if kept == both and meeting.is_reopened_by_hand(slot) { continue }

      is_dispute = (ours != start and theirs != start)
        or quartet.may_be_unseen(meeting, slot)
        or quartet.has_unseen_choice(meeting, slot)
        or meeting.may_be_cut_off(place)
      expect kept == if is_dispute { both } else if ours == start { theirs } else { ours }
    }

    for side in [meeting.ours, meeting.theirs] {
      expect side.all((slot, _) => slot.kind is not :remark or meeting.merged.has(slot))
    }
  }
}

test "however the players edit, a merge drops no tempo without a trace, and makes nothing up" (
  rounds: Rounds,
) {
  for meeting in play(rounds, is_signed: false).meetings {
    if meeting.is_repeat { continue }
    for place in Place.all {
      kept = values_at(meeting.merged, place.slot())
      offered = values_at(meeting.ours, place.slot()).union(values_at(meeting.theirs, place.slot()))
      expect kept.all(value => offered.has(value) or value == "(erased)")
      if place.kind is not :tempo { continue }

      for tempo in offered.difference(kept) {
        name = "# a merge dropped {place.label}: {tempo}"
        expect meeting.merged.has(Slot { bar: place.bar, kind: :remark, name })
      }
    }
  }
}

// NOTES.md lets a merge overrule a player who puts a marking back, or an earlier save's values if
// two players made the same change. A settlement only puts a marking back if that disagreement has
// been settled the same way before.
fn Meeting.is_put_back(self, slot: Slot, values: Values) -> Bool {
  earlier = @start.earlier.map(version => values_at(version, slot))
  since = if settles(values, values_at(@start.marks, slot)) {
    earlier.find_where(open => settles(values, open)) else panic("the start was seen")
  } else {
    0
  }

  earlier[since..].has(values)
}

// While a copy is late, the original may also put back a disagreement that had been settled.
fn Quartet.was_reopened(self, meeting: Meeting, slot: Slot) -> Bool {
  open = values_at(meeting.ours, slot)
  since = @seen[meeting.start.earlier.size..meeting.versions_seen].map(
    version => values_at(version, slot)
  )
  first = since.find(open) else return false
  since[first..].any(values => settles(values, open))
}

fn settles(chosen: Values, open: Values) -> Bool {
  chosen.size == 1 and open.size > 1 and open.has_all(chosen)
}

fn Meeting.has_same_changes(self) -> Bool {
  @changes.any(one => {
    @changes.any(
      other => one.author != other.author and one.slot == other.slot and one.values == other.values
    )
  })
}

fn Quartet.was_saved_earlier(self, meeting: Meeting, slot: Slot, value: Str) -> Bool {
  // An earlier save may have just the original's markings, if another version came between them.
  before_ours = @seen[..meeting.versions_seen].find_last_where(version => version != meeting.ours)
    else return false
  @seen[..before_ours + 1].any(
    version => version != meeting.theirs and values_at(version, slot).has(value)
  )
}

fn check_new_values(rounds: [Round]) {
  quartet = play(rounds, is_signed: false)
  for meeting in quartet.meetings {
    if meeting.is_repeat or meeting.has_later_twin { continue }
    for place in Place.all {
      slot = place.slot()
      for side in [meeting.ours, meeting.theirs] {
        if meeting.is_put_back(slot, values_at(side, slot)) { continue }
        if side == meeting.ours and quartet.was_reopened(meeting, slot) { continue }
        for value in values_at(side, slot) {
          expect values_at(meeting.merged, slot).has(value)
            or (meeting.has_same_changes() and quartet.was_saved_earlier(meeting, slot, value))
        }
      }
    }
  }
}

test "a player's new value is only overruled as NOTES.md allows" (rounds: Rounds) {
  check_new_values(rounds)
}

test "the winner may be just like a save that the loser has since changed" {
  same: Save = [:reuse(:cello_tempo, :up), :erase(:bowing)]
  loser = Branch { saves: [same, [:write(:cello_tempo)]], is_watched: true }
  check_new_values([
    Round {
      shared: [],
      winner: Branch { saves: [same], is_watched: false },
      losers: [Loser { branch: loser, is_late: false }],
    },
  ])
}

// Returns the rounds with a first one that leaves disagreements, which each player then settles.
fn with_settlements(first: Round, second: Round, keeps_first: Bool) -> List<Round> {
  var disputing = copy first, settling = copy second
  dispute: Save = [:write(:tempo), :write(:bowing)]
  disputing.winner.saves[0] = dispute
  disputing.losers[0] = Loser {
    branch: Branch { saves: [dispute], is_watched: first.losers[0].branch.is_watched },
    is_late: false,
  }

  settling.winner.saves[0] = [:settle(keeps_first)]
  for edit loser in settling.losers { loser.branch.saves[0] = [:settle(not keeps_first)] }
  [disputing, settling]
}

test "one player's settlement isn't overruled by another's" (
  first: Round,
  second: Round,
  keeps_first: Bool,
) {
  check_new_values(with_settlements(first, second, keeps_first))
}

fn unwatched(take save: Save) -> Branch { Branch { saves: [save], is_watched: false } }

test "a late copy may meet a disagreement that was settled and then put back" {
  first = Round {
    shared: [[:reuse(:fingering, :down)]],
    winner: unwatched([:write(:tempo), :write(:bowing)]),
    losers: [
      Loser { branch: unwatched([:write(:tempo), :write(:bowing)]), is_late: false },
      Loser { branch: unwatched([:write(:cello_tempo)]), is_late: true },
      Loser { branch: unwatched([:restore(1)]), is_late: false },
    ],
  }

  second = Round {
    shared: [[:settle(false)], [:restore(1), :reuse(:tempo, :up)]],
    winner: unwatched([:settle(false)]),
    losers: [Loser { branch: unwatched([:settle(true)]), is_late: false }],
  }

  check_new_values([first, second])
}

fn check_erasures(rounds: [Round]) {
  quartet = play(rounds, is_signed: false)
  first = quartet.seen[0]
  for meeting in quartet.meetings {
    // From here on there may be no older version to start from, and then nothing is erased.
    if meeting.ours == first or meeting.theirs == first { return }
    if meeting.is_repeat or meeting.has_later_twin or meeting.has_same_changes() { continue }
    for place in Place.all {
      slot = place.slot()
      if meeting.is_put_back(slot, Set()) or (meeting.ours.has(slot) and meeting.theirs.has(slot)) {
        continue
      }

      kept = values_at(meeting.merged, slot)
      expect kept.is_empty() or kept.has("(erased)")
    }
  }
}

test "a marking that was always there, once erased, stays erased or is a disagreement" (
  rounds: Rounds,
) {
  check_erasures(rounds)
}

fn check_resends(rounds: [Round]) {
  expect play(rounds, is_signed: false, resends: true).seen == play(rounds, is_signed: false).seen
}

test "copies that keep coming again change no marking, not even in a later merge" (rounds: Rounds) {
  check_resends(rounds)
}
