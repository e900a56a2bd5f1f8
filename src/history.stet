// The remembered versions of one file, and the choice of a merge's starting point.
//
// The order in which versions arrive doesn't say who saw what: a player's own saves and a
// colleague's take turns under one name. So each version is taken to come from the closest earlier
// one, which makes a family tree, and two files start from the version where their branches meet.
//
// A starting point that's too old only invents disagreements or brings back an erased marking. One
// that's too new makes a player's work look as if the other had undone it. So when in doubt, the
// rules here choose the older.
import ./heading
import ./marks { Marks, Slot, Values, fingerprint, values_at }
import ./merge { Start, erased }

// A version's position in its history. A parent's is lower than its child's.
pub type VersionId = Size

// The version with no markings, from which all others descend.
const blank: VersionId = 0

pub data Change { slot: Slot, before: Values, after: Values }

pub data Version {
  parent: VersionId,
  changes: List<Change>,
  fingerprint: Text,
  is_merge: Bool = false,
  was_in_conflict: Bool = false,
  // Saved by a pencil that read "bar 40 (coda)" as a line of the bar before, and lacked this field.
  is_legacy: Bool = true,
  // The `hidden_choices` of the merges that ended in this version, each with the first version that
  // can have come after its merge.
  kept_open: Map<Slot, VersionId> = Map(),
}

pub data History { versions: List<Version> }

pub fn History.new() -> History {
  History { versions: [Version { parent: blank, changes: [], fingerprint: fingerprint(Map()) }] }
}

pub fn History.is_sound(self) -> Bool {
  not @versions.is_empty() and every id in 1..@versions.size { @versions[id].parent < id }
}

// Returns the version, and then its parent, and so on back to the blank one.
fn History.line_of(self, id: VersionId) -> List<VersionId> {
  var line: List<VersionId> = [id], at = id
  while at != blank {
    at = @versions[at].parent
    line.push(at)
  }

  line
}

fn History.descends_from(self, id: VersionId, ancestor: VersionId) -> Bool {
  @line_of(id).has(ancestor)
}

// Returns true if the version is `ancestor`, or comes from a child of it that only added markings
// which their line had never had. Such a child lacks none of its parent's work, not even an
// erasure.
pub fn History.builds_on(self, id: VersionId, ancestor: VersionId) -> Bool {
  line = @line_of(id)
  at = line.find(ancestor) else return false
  if at == 0 { return true }

  known = Set.of(line[at..].flat_map(step => @versions[step].changes.map(change => change.slot)))
  @versions[line[at - 1]].changes.all(change => not known.has(change.slot))
}

pub fn History.marks_of(self, id: VersionId) -> Marks {
  var found: Marks = Map()
  for step in reverse @line_of(id) {
    for change in @versions[step].changes { found[change.slot] = change.after }
  }

  found.retain((_, values) => not values.is_empty())
  found
}

// Returns the latest version with this fingerprint.
pub fn History.find(self, wanted: Str) -> VersionId? {
  VersionId(try @versions.find_last_where(version => version.fingerprint == wanted))
}

// Returns the number of slots in which each version differs from `target`, apart from `ignored`.
fn History.distances(self, target: Marks, ignored: Set<Slot> = Set()) -> List<Int> {
  var distances: List<Int> = [target.count((slot, _) => not ignored.has(slot))]
  for version in @versions[1..] {
    var distance = distances[version.parent]
    for change in version.changes {
      if ignored.has(change.slot) { continue }
      values = values_at(target, change.slot)
      if values == change.before { distance += 1 }
      if values == change.after { distance -= 1 }
    }

    distances.push(distance)
  }

  distances
}

// Returns the version that differs from `target` in the fewest slots. A tie goes to the older
// markings, but not to the blank version, which nobody really had.
pub fn History.closest(self, target: Marks) -> VersionId {
  distances = @distances(target)
  best = 1 + (distances[1..].find_min_by(distance => distance) else return blank)
  if distances[blank] < distances[best] { return blank }
  @find(@versions[best].fingerprint) else panic("a version has its own fingerprint")
}

pub fn History.add(
  edit self,
  marks: Marks,
  parent: VersionId,
  is_merge: Bool = false,
) -> VersionId {
  earlier = @marks_of(parent)
  changes = Set.of(earlier.keys() + marks.keys()).filter_map(slot => {
    (before, after) = (values_at(earlier, slot), values_at(marks, slot))
    if before == after { none } else { Change { slot, before, after } }
  })

  id = @versions.size
  @versions.push(Version {
    parent,
    changes,
    fingerprint: fingerprint(marks),
    is_merge,
    is_legacy: false,
  })

  id
}

// Notes that two versions are in conflict, and returns what they started from.
pub fn History.start_conflict(edit self, ours: VersionId, theirs: VersionId) -> Start {
  was_tried = @versions[theirs].was_in_conflict
  @versions[ours].was_in_conflict = true
  @versions[theirs].was_in_conflict = true

  // A player's save is still in this conflict if repeats have since added remarks to it.
  var saved = ours
  while saved != blank and @versions[saved].is_merge {
    saved = @versions[saved].parent
    @versions[saved].was_in_conflict = true
  }

  base = @common_ancestor(ours, theirs)
  (our_marks, their_marks) = (@marks_of(ours), @marks_of(theirs))
  var start = Start {
    marks: @marks_of(base),
    doubtful: @doubtful_slots(base, our_marks, their_marks),
  }

  start.doubtful.extend(@cleared_slots(ours, theirs) + @cleared_slots(theirs, ours))

  revived = @revived_versions(base, ours, theirs)
  for id in revived { start.doubtful.extend(undone_by(start.marks, @marks_of(id))) }

  // Once old markings have come back, even an earlier disagreement may be the one that's settled.
  since = if revived.is_empty() { base } else { blank }
  start.doubtful.add_all(@slots_disputed_since(since, start.marks))
  start.doubtful.extend(@rival_tempos(since, start.marks, our_marks, their_marks))
  start.doubtful.extend(@unseen_choices(start.marks, ours, our_marks, their_marks))
  start.doubtful.extend(@unseen_choices(start.marks, theirs, their_marks, our_marks))
  if was_tried { start.doubt_disagreements() }
  start
}

// Any side of a conflict is passed over. Several copies often come from one version that we never
// saw, and they then look more like each other than like anything older.
fn History.common_ancestor(self, ours: VersionId, theirs: VersionId) -> VersionId {
  // If the original seems to come from its own conflict copy, it may be an old version come back.
  first_like_ours = @versions.find_where(
    version => version.fingerprint == @versions[ours].fingerprint
  ) else panic("a version has its own fingerprint")
  our_line =
    Set.of(@line_of(if @descends_from(ours, theirs) { VersionId(first_like_ours) } else { ours }))
  @line_of(theirs).first_where(id => our_line.has(id) and not @versions[id].was_in_conflict)
    else blank
}

// Returns the slots that `base` changed, and that one side has as they were before. That side may
// have changed them back, or may come from a version in between that we never saw.
fn History.doubtful_slots(self, base: VersionId, ours: Marks, theirs: Marks) -> Set<Slot> {
  version = @versions[base]

  // Nothing comes between a merge and its parent. The first version has to be taken on trust, or
  // none of its markings could be erased.
  is_trusted = version.is_merge or version.parent == blank
  var doubtful = if is_trusted { Set<Slot>() } else { version.undone_slots(ours, theirs) }
  if @versions[version.parent].is_legacy { doubtful.add_all(@legacy_doubts(base, ours, theirs)) }
  doubtful
}

fn Version.undone_slots(self, ours: Marks, theirs: Marks) -> Set<Slot> {
  Set.of(@changes.filter_map(change => {
    is_undone = values_at(ours, change.slot) == change.before
      or values_at(theirs, change.slot) == change.before
    if is_undone { change.slot } else { none }
  }))
}

// A file that lacks most of a version's markings is closer to the blank one, so its line begins
// afresh. Returns what it lacks of the oldest version on the other side's line, unless most of its
// own slots are new. A player may have cleared them out, or the file may have been cut short.
fn History.cleared_slots(self, side: VersionId, other: VersionId) -> List<Slot> {
  root = @line_of(side).last_where(id => id != blank) else return []
  fuller = @line_of(other).last_where(id => blank < id < root and not @versions[id].was_in_conflict)
    else return []

  (left, before) = (@marks_of(root), @marks_of(fuller))
  if 2 * left.count((slot, _) => before.has(slot)) < left.size { return [] }
  before.keys().filter(slot => not left.has(slot))
}

// Returns the versions before `base` whose markings came back in it, or on the way from it to
// either side. That's remembered as a change of mind, but the player may never have seen `base`.
fn History.revived_versions(
  self,
  base: VersionId,
  ours: VersionId,
  theirs: VersionId,
) -> List<VersionId> {
  since_base = (@line_of(ours) + @line_of(theirs)).filter(id => id >= base)
  prints = Set.of(since_base.map(id => @versions[id].fingerprint))
  var revived = List<VersionId>()
  for id in 0..base {
    if prints.has(@versions[id].fingerprint) { revived.push(id) }
  }

  revived
}

// A settlement isn't included, since it often leads back to older markings.
fn undone_by(start: Marks, older: Marks) -> List<Slot> {
  (start.keys() + older.keys()).filter(slot => {
    (values, older_values) = (values_at(start, slot), values_at(older, slot))
    is_settlement = values.size > 1
      and older_values.size <= 1
      and values.has(older_values.keys().first() else erased)
    values != older_values and not is_settlement
  })
}

// Returns the slots whose value in `start` was one side of a disagreement after this version. A
// player who has that value may have chosen it as a settlement, and not just left it alone.
fn History.slots_disputed_since(self, id: VersionId, start: Marks) -> Set<Slot> {
  var slots = Set<Slot>()
  for version in @versions[id + 1..] {
    for change in version.changes {
      if change.after.size <= 1 { continue }
      values = values_at(start, change.slot).keys()
      if values.size <= 1 and change.after.has(values.first() else erased) {
        slots.add(change.slot)
      }
    }
  }

  slots
}

// A side that has one of `start`'s disagreements may not have left it alone, since opposite
// settlements are merged back to how they started. Returns those that were reopened or kept open on
// this side's line, unless `other` shows that it came from there or later.
fn History.unseen_choices(
  self,
  start: Marks,
  side: VersionId,
  own: Marks,
  other: Marks,
) -> List<Slot> {
  open = start.filter((slot, values) => values.size > 1 and values_at(own, slot) == values)
  if open.is_empty() { return [] }

  line = Set.of(@line_of(side))
  origin = @oldest_origin(other, line)
  var opened = Set<Slot>(), unseen = List<Slot>()
  for id, version in @versions {
    for change in version.changes {
      if open.get(change.slot) != change.after { continue }
      is_reopened = not opened.add(change.slot)
      if is_reopened and id > origin and line.has(id) { unseen.push(change.slot) }
    }

    for slot, since in version.kept_open {
      if open.has(slot) and since > origin and line.has(id) { unseen.push(slot) }
    }
  }

  unseen
}

// Returns the original's disagreements that a merge leaves as they were, although the copy had
// taken a side or had been reopened. Nothing in the merged file shows those choices.
pub fn History.hidden_choices(
  self,
  id: VersionId,
  theirs: Marks,
  ours: Marks,
  merged: Marks,
) -> List<Slot> {
  open = merged.filter((slot, sides) => sides.size > 1 and ours.get(slot) == sides)
  taken = open.filter((slot, sides) => {
    chosen: Values = theirs.get(slot) else Set.of([erased])
    chosen != sides and sides.has_all(chosen)
  })

  taken.keys() + @unseen_choices(open, id, theirs, ours)
}

// Returns the oldest version that's as close to `target` as any on the line. Two players can settle
// alike without seeing each other, so a slot that has ever been disputed is no evidence.
fn History.oldest_origin(self, target: Marks, line: Set<VersionId>) -> VersionId {
  var disputed = Set<Slot>()
  for version in @versions {
    for change in version.changes {
      if change.after.size > 1 { disputed.add(change.slot) }
    }
  }

  distances = @distances(target, ignored: disputed)
  nearest = line.map(id => distances[id]).min() else panic("a line has a version")
  distances.find_where(distance => distance <= nearest) else panic("one of them is the nearest")
}

// A bar's tempos can disagree under different names, so opposite settlements can look like changes
// to different slots. Returns `start`'s tempos in the bars where each side has one tempo of its
// own, if one of `start`'s was in a disagreement there, or has been after this version.
fn History.rival_tempos(
  self,
  id: VersionId,
  start: Marks,
  ours: Marks,
  theirs: Marks,
) -> List<Slot> {
  (our_tempos, their_tempos) = (tempos_by_bar(ours), tempos_by_bar(theirs))
  at_stake = tempos_by_bar(start).filter((bar, _) => {
    our_tempos.get(bar) is some(one)
      and their_tempos.get(bar) is some(other)
      and one.size == 1
      and other.size == 1
      and one != other
  })

  var disputed = Set.of(at_stake.filter((_, tempos) => tempos.size > 1).keys())
  for later in id + 1..@versions.size {
    changes = @versions[later].changes
    if not changes.any(change => change.slot.kind is :tempo and at_stake.has(change.slot.bar)) {
      continue
    }

    for bar, tempos in tempos_by_bar(@marks_of(later)) {
      if tempos.size > 1 and at_stake.get(bar) is some(agreed) and tempos.has_any(agreed) {
        disputed.add(bar)
      }
    }
  }

  start.keys().filter(slot => slot.kind is :tempo and disputed.has(slot.bar))
}

fn tempos_by_bar(all: Marks) -> Map<Text, Values> {
  var tempos = Map<Text, Values>()
  for slot, values in all {
    if slot.kind is not :tempo { continue }
    for tempo in values {
      if tempo != erased { tempos.get_or_insert(slot.bar, Set()).add(tempo) }
    }
  }

  tempos
}

// Returns what's in doubt if headings were misread in the legacy versions. `base` is one of those,
// or comes just after them.
fn History.legacy_doubts(self, base: VersionId, ours: Marks, theirs: Marks) -> Set<Slot> {
  misread = @misread_bars()
  var doubtful = Set<Slot>()
  if misread.is_empty() { return doubtful }

  // A copy no longer looks like the version that it came from, so it may not have seen any change
  // since the first one. If a change was in a misread bar, only its name says where it is now.
  var moved_names = Set<Text>()
  for id, version in @versions {
    if id <= 1 or not version.is_legacy { continue }
    doubtful.add_all(version.undone_slots(ours, theirs))
    for change in version.changes {
      if misread.has(change.slot.bar) { moved_names.add(change.slot.name) }
    }
  }

  if @versions[base].is_legacy {
    // What a misread bar held may really have been in the next one.
    doubtful.extend(@marks_of(base).keys().filter(slot => misread.has(slot.bar)))
  } else {
    for change in @versions[base].changes {
      if moved_names.has(change.slot.name) { doubtful.add(change.slot) }
    }
  }

  doubtful
}

// Returns the bars of legacy versions that now have another name, or hold what may be a heading.
fn History.misread_bars(self) -> Set<Text> {
  var bars = Set<Text>()
  for version in @versions {
    if not version.is_legacy { break }
    for change in version.changes {
      Slot { bar, name, .. } = change.slot
      is_renamed = (heading.parse("bar {bar}", is_indented: false)?.bar else "") != bar
      if is_renamed or heading.parse(name, is_indented: false) is not none { bars.add(bar) }
    }
  }

  bars
}
