// The rules of doubt. A conflict's starting point is a guess, and in a doubtful slot it can't say
// who changed what, so a merge keeps both sides' values there.
import ./history { Conflict, History, VersionId, blank }
import ./legacy
import ./marks { Marks, Slot, Values, values_at }
import ./merge { Start, erased }

// Returns a conflict's starting point, with all that any rule puts in doubt.
pub fn start_of(past: History, take conflict: Conflict) -> Start {
  Conflict { base, ours, theirs, was_tried } = conflict
  var doubtful = unseen_changes(past, conflict)
  doubtful.add_all(legacy.doubts(past, conflict))
  doubtful.extend(cleared_slots(past, ours.id, theirs.id))
  doubtful.extend(cleared_slots(past, theirs.id, ours.id))
  doubtful.extend(unseen_choices(past, base.marks, ours.id, ours.marks, theirs.marks))
  doubtful.extend(unseen_choices(past, base.marks, theirs.id, theirs.marks, ours.marks))

  revived = revived_versions(past, conflict)
  for id in revived { doubtful.extend(undone_by(base.marks, past.marks_of(id))) }

  // Once old markings have come back, even an earlier disagreement may be the one that's settled.
  since = if revived.is_empty() { base.id } else { blank }
  doubtful.add_all(slots_disputed_since(past, since, base.marks))
  doubtful.extend(rival_tempos_since(past, since, conflict))

  var start = Start { marks: take conflict.base.marks, doubtful }
  if was_tried { start.doubt_disagreements() }
  start
}

// Returns the slots that the base changed, and that one side has as they were before. That side may
// have changed them back, or may come from a version in between that we never saw.
fn unseen_changes(past: History, conflict: Conflict) -> Set<Slot> {
  base = past.versions[conflict.base.id]

  // Nothing comes between a merge and its parent. The first version has to be taken on trust, or
  // none of its markings could be erased.
  if base.is_merge or base.parent == blank { Set() } else { conflict.undone_slots(base) }
}

// A file that lacks most of a version's markings is closer to the blank one, so its line begins
// afresh. Returns what it lacks of the oldest version on the other side's line, unless most of its
// own slots are new. A player may have cleared them out, or the file may have been cut short.
fn cleared_slots(past: History, side: VersionId, other: VersionId) -> List<Slot> {
  root = past.line_of(side).last_where(id => id != blank) else return []
  fuller = past.line_of(other)
      .last_where(id => blank < id < root and not past.versions[id].was_in_conflict)
    else return []

  (left, before) = (past.marks_of(root), past.marks_of(fuller))
  if 2 * left.count((slot, _) => before.has(slot)) < left.size { return [] }
  before.keys().filter(slot => not left.has(slot))
}

// Returns the versions before the base whose markings came back in it, or on the way from it to
// either side. That's remembered as a change of mind, but the player may never have seen the base.
fn revived_versions(past: History, conflict: Conflict) -> List<VersionId> {
  base = conflict.base.id
  since_base =
    (past.line_of(conflict.ours.id) + past.line_of(conflict.theirs.id)).filter(id => id >= base)
  prints = Set.of(since_base.map(id => past.versions[id].fingerprint))
  var revived = List<VersionId>()
  for id in 0..base {
    if prints.has(past.versions[id].fingerprint) { revived.push(id) }
  }

  revived
}

// A settlement isn't included, since it often leads back to older markings.
fn undone_by(start: Marks, older: Marks) -> List<Slot> {
  (start.keys() + older.keys()).filter(slot => {
    (values, older_values) = (values_at(start, slot), values_at(older, slot))
    is_settlement = values.size > 1
      and older_values.size <= 1
      and values.has(older_values.keys().first() else erased)
    values != older_values and not is_settlement
  })
}

// Returns the slots whose value in `start` was one side of a disagreement after this version. A
// player who has that value may have chosen it as a settlement, and not just left it alone.
fn slots_disputed_since(past: History, id: VersionId, start: Marks) -> Set<Slot> {
  var slots = Set<Slot>()
  for version in past.versions[id + 1..] {
    for change in version.changes {
      if change.after.size <= 1 { continue }
      values = values_at(start, change.slot).keys()
      if values.size <= 1 and change.after.has(values.first() else erased) {
        slots.add(change.slot)
      }
    }
  }

  slots
}

// A side that has one of `start`'s disagreements may not have left it alone, since opposite
// settlements are merged back to how they started. Returns those that were reopened or kept open on
// this side's line, unless `other` shows that it came from there or later.
fn unseen_choices(
  past: History,
  start: Marks,
  side: VersionId,
  own: Marks,
  other: Marks,
) -> List<Slot> {
  open = start.filter((slot, values) => values.size > 1 and values_at(own, slot) == values)
  if open.is_empty() { return [] }

  line = Set.of(past.line_of(side))
  origin = oldest_origin(past, other, line)
  var opened = Set<Slot>(), unseen = List<Slot>()
  for id, version in past.versions {
    for change in version.changes {
      if open.get(change.slot) != change.after { continue }
      is_reopened = not opened.add(change.slot)
      if is_reopened and id > origin and line.has(id) { unseen.push(change.slot) }
    }

    for slot, since in version.kept_open {
      if open.has(slot) and since > origin and line.has(id) { unseen.push(slot) }
    }
  }

  unseen
}

// Returns the original's disagreements that a merge leaves as they were, although the copy had
// taken a side or had been reopened. Nothing in the merged file shows those choices.
pub fn hidden_choices(
  past: History,
  id: VersionId,
  theirs: Marks,
  ours: Marks,
  merged: Marks,
) -> List<Slot> {
  open = merged.filter((slot, sides) => sides.size > 1 and ours.get(slot) == sides)
  taken = open.filter((slot, sides) => {
    chosen: Values = theirs.get(slot) else Set.of([erased])
    chosen != sides and sides.has_all(chosen)
  })

  taken.keys() + unseen_choices(past, open, id, theirs, ours)
}

// Returns the oldest version that's as close to `target` as any on the line. Two players can settle
// alike without seeing each other, so a slot that has ever been disputed is no evidence.
fn oldest_origin(past: History, target: Marks, line: Set<VersionId>) -> VersionId {
  var disputed = Set<Slot>()
  for version in past.versions {
    for change in version.changes {
      if change.after.size > 1 { disputed.add(change.slot) }
    }
  }

  distances = past.distances(target, ignored: disputed)
  nearest = line.map(id => distances[id]).min() else panic("a line has a version")
  distances.find_where(distance => distance <= nearest) else panic("one of them is the nearest")
}

// A bar's tempos can disagree under different names, so opposite settlements can look like changes
// to different slots. Returns `start`'s tempos in the bars where each side has one tempo of its
// own, if one of `start`'s was in a disagreement there, or has been after this version.
fn rival_tempos_since(past: History, id: VersionId, conflict: Conflict) -> List<Slot> {
  start = conflict.base.marks
  our_tempos = tempos_by_bar(conflict.ours.marks)
  their_tempos = tempos_by_bar(conflict.theirs.marks)
  at_stake = tempos_by_bar(start).filter((bar, _) => {
    our_tempos.get(bar) is some(one)
      and their_tempos.get(bar) is some(other)
      and one.size == 1
      and other.size == 1
      and one != other
  })

  var disputed = Set.of(at_stake.filter((_, tempos) => tempos.size > 1).keys())
  for later in id + 1..past.versions.size {
    changes = past.versions[later].changes
    if not changes.any(change => change.slot.kind is :tempo and at_stake.has(change.slot.bar)) {
      continue
    }

    for bar, tempos in tempos_by_bar(past.marks_of(later)) {
      if tempos.size > 1 and at_stake.get(bar) is some(agreed) and tempos.has_any(agreed) {
        disputed.add(bar)
      }
    }
  }

  start.keys().filter(slot => slot.kind is :tempo and disputed.has(slot.bar))
}

fn tempos_by_bar(all: Marks) -> Map<Text, Values> {
  var tempos = Map<Text, Values>()
  for slot, values in all {
    if slot.kind is not :tempo { continue }
    for tempo in values {
      if tempo != erased { tempos.get_or_insert(slot.bar, Set()).add(tempo) }
    }
  }

  tempos
}
