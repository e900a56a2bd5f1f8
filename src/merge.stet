// The three-way merge. Each slot is merged by itself, so changes to different slots can't clash.
import ./marks { Marks, Slot, Values, values_at }

// What both sides started from. In a doubtful slot we can't tell who changed what.
pub data Start { marks: Marks = Map(), doubtful: Set<Slot> = Set() }

// Stands for the side that erased a marking, in a disagreement with the side that changed it.
pub const erased = "(erased)"

// Use this if the original may already include the copy. A disagreement that each side settled its
// own way is merged back to how it started, and a second merge would then let the copy settle it.
pub fn Start.doubt_disagreements(edit self) {
  for slot, values in @marks {
    if values.size > 1 { @doubtful.add(slot) }
  }
}

fn merge_slot(start: Start, slot: Slot, ours: Values, theirs: Values) -> Values {
  if ours == theirs { return ours }
  if not start.doubtful.has(slot) {
    before = values_at(start.marks, slot)
    if theirs == before { return ours }
    if ours == before { return theirs }
  }

  var both = ours.union(theirs)
  if slot.kind is not :remark and (ours.is_empty() or theirs.is_empty()) { both.add(erased) }
  both
}

fn merge_slots(start: Start, ours: Marks, theirs: Marks) -> Marks {
  var merged: Marks = Map()
  for slot in ours.keys() + theirs.keys() {
    values = merge_slot(start, slot, values_at(ours, slot), values_at(theirs, slot))
    if not values.is_empty() { merged[slot] = values }
  }

  merged
}

// The remark that a merge leaves in place of a tempo.
pub fn tempo_remark(slot: Slot, tempo: Str) -> Slot {
  Slot { bar: slot.bar, kind: :remark, name: "# a merge dropped {slot.name}: {tempo}" }
}

// The starting point is only a guess, so no tempo is dropped on its word without a trace.
fn remark_on_dropped_tempos(edit merged: Marks, side: Marks) {
  for slot, tempos in side {
    if slot.kind is not :tempo { continue }
    for tempo in tempos {
      if not values_at(merged, slot).has(tempo) {
        merged.get_or_insert(tempo_remark(slot, tempo), Set()).add("")
      }
    }
  }
}

// Merges the markings of an original, `ours`, with those of its conflict copy, `theirs`.
pub fn merge(start: Start, ours: Marks, theirs: Marks) -> Marks {
  var merged = merge_slots(start, ours, theirs)
  remark_on_dropped_tempos(edit merged, ours)
  remark_on_dropped_tempos(edit merged, theirs)
  merged
}
