// The remembered versions of one file, and the choice of a merge's starting point.
//
// The order in which versions arrive doesn't say who saw what: a player's own saves and a
// colleague's take turns under one name. So each version is taken to come from the closest earlier
// one, which makes a family tree, and two files start from the version where their branches meet.
//
// A starting point that's too old only invents disagreements or brings back an erased marking. One
// that's too new makes a player's work look as if the other had undone it. So when in doubt, the
// rules here choose the older. doubt.stet says where even that one can't be trusted.
import ./marks { Marks, Slot, Values, fingerprint, values_at }

// A version's position in its history. A parent's is lower than its child's.
pub type VersionId = Size

// The version with no markings, from which all others descend.
pub const blank: VersionId = 0

pub data Change { slot: Slot, before: Values, after: Values }

pub data Version {
  parent: VersionId,
  changes: List<Change>,
  fingerprint: Text,
  is_merge: Bool = false,
  was_in_conflict: Bool = false,
  // Saved by the first build, which lacked this field. legacy.stet has all that depends on it.
  is_legacy: Bool = true,
  // The `hidden_choices` of the merges that ended in this version, each with the first version that
  // can have come after its merge.
  kept_open: Map<Slot, VersionId> = Map(),
}

pub data History { versions: List<Version> }

// The blank version keeps the default for `is_legacy`, so it's the same here as in a memory from
// the first build. It has no markings that could have been misread, so by itself it raises no
// doubt.
pub fn History.new() -> History {
  History { versions: [Version { parent: blank, changes: [], fingerprint: fingerprint(Map()) }] }
}

pub fn History.is_sound(self) -> Bool {
  not @versions.is_empty() and every id in 1..@versions.size { @versions[id].parent < id }
}

// Returns the version, and then its parent, and so on back to the blank one.
pub fn History.line_of(self, id: VersionId) -> List<VersionId> {
  var line: List<VersionId> = [id], at = id
  while at != blank {
    at = @versions[at].parent
    line.push(at)
  }

  line
}

fn History.descends_from(self, id: VersionId, ancestor: VersionId) -> Bool {
  @line_of(id).has(ancestor)
}

// Returns true if the version is `ancestor`, or comes from a child of it that only added markings
// which their line had never had. Such a child lacks none of its parent's work, not even an
// erasure.
pub fn History.builds_on(self, id: VersionId, ancestor: VersionId) -> Bool {
  line = @line_of(id)
  at = line.find(ancestor) else return false
  if at == 0 { return true }

  known = Set.of(line[at..].flat_map(step => @versions[step].changes.map(change => change.slot)))
  @versions[line[at - 1]].changes.all(change => not known.has(change.slot))
}

pub fn History.marks_of(self, id: VersionId) -> Marks {
  var found: Marks = Map()
  for step in reverse @line_of(id) {
    for change in @versions[step].changes { found[change.slot] = change.after }
  }

  found.retain((_, values) => not values.is_empty())
  found
}

// Returns the latest version with this fingerprint.
pub fn History.find(self, wanted: Str) -> VersionId? {
  VersionId(try @versions.find_last_where(version => version.fingerprint == wanted))
}

// Returns the number of slots in which each version differs from `target`, apart from `ignored`.
pub fn History.distances(self, target: Marks, ignored: Set<Slot> = Set()) -> List<Int> {
  var distances: List<Int> = [target.count((slot, _) => not ignored.has(slot))]
  for version in @versions[1..] {
    var distance = distances[version.parent]
    for change in version.changes {
      if ignored.has(change.slot) { continue }
      values = values_at(target, change.slot)
      if values == change.before { distance += 1 }
      if values == change.after { distance -= 1 }
    }

    distances.push(distance)
  }

  distances
}

// Returns the version that differs from `target` in the fewest slots. A tie goes to the older
// markings, but not to the blank version, which nobody really had.
pub fn History.closest(self, target: Marks) -> VersionId {
  distances = @distances(target)
  best = 1 + (distances[1..].find_min_by(distance => distance) else return blank)
  if distances[blank] < distances[best] { return blank }
  @find(@versions[best].fingerprint) else panic("a version has its own fingerprint")
}

pub fn History.add(
  edit self,
  marks: Marks,
  parent: VersionId,
  is_merge: Bool = false,
) -> VersionId {
  earlier = @marks_of(parent)
  changes = Set.of(earlier.keys() + marks.keys()).filter_map(slot => {
    (before, after) = (values_at(earlier, slot), values_at(marks, slot))
    if before == after { none } else { Change { slot, before, after } }
  })

  id = @versions.size
  @versions.push(Version {
    parent,
    changes,
    fingerprint: fingerprint(marks),
    is_merge,
    is_legacy: false,
  })

  id
}

pub data Snapshot { id: VersionId, marks: Marks }

// Two versions, and the one that they're taken to have started from. `was_tried` says that `theirs`
// has been in a conflict before, so `ours` may include it already.
pub data Conflict { base: Snapshot, ours: Snapshot, theirs: Snapshot, was_tried: Bool }

// Returns the slots in which either side lacks this version's change.
pub fn Conflict.undone_slots(self, version: Version) -> Set<Slot> {
  Set.of(version.changes.filter_map(change => {
    is_undone = values_at(@ours.marks, change.slot) == change.before
      or values_at(@theirs.marks, change.slot) == change.before
    if is_undone { change.slot } else { none }
  }))
}

// Notes that two versions are in conflict, and finds their starting point.
pub fn History.start_conflict(edit self, ours: VersionId, theirs: VersionId) -> Conflict {
  was_tried = @versions[theirs].was_in_conflict
  @versions[ours].was_in_conflict = true
  @versions[theirs].was_in_conflict = true

  // A player's save is still in this conflict if repeats have since added remarks to it.
  var saved = ours
  while saved != blank and @versions[saved].is_merge {
    saved = @versions[saved].parent
    @versions[saved].was_in_conflict = true
  }

  base = @common_ancestor(ours, theirs)
  Conflict { base: @snapshot(base), ours: @snapshot(ours), theirs: @snapshot(theirs), was_tried }
}

fn History.snapshot(self, id: VersionId) -> Snapshot { Snapshot { id, marks: @marks_of(id) } }

// Any side of a conflict is passed over. Several copies often come from one version that we never
// saw, and they then look more like each other than like anything older.
fn History.common_ancestor(self, ours: VersionId, theirs: VersionId) -> VersionId {
  // If the original seems to come from its own conflict copy, it may be an old version come back.
  first_like_ours = @versions.find_where(
    version => version.fingerprint == @versions[ours].fingerprint
  ) else panic("a version has its own fingerprint")
  our_line =
    Set.of(@line_of(if @descends_from(ours, theirs) { VersionId(first_like_ours) } else { ours }))
  @line_of(theirs).first_where(id => our_line.has(id) and not @versions[id].was_in_conflict)
    else blank
}
