// The three-way merge. Each slot is merged by itself, so changes to different slots can't clash.
import ./marks { Marks, Slot, Values, agree, says, values_at }
import ./score { bar_order }

// What both sides started from. In a doubtful slot we can't tell who changed what.
pub data Start { marks: Marks = Map(), doubtful: Set<Slot> = Set() }

// Stands for the side that erased a marking, in a disagreement with the side that changed it.
pub const erased = "(erased)"

// Use this if the original may already include the copy. A disagreement that each side settled its
// own way is merged back to how it started, and a second merge would then let the copy settle it.
pub fn Start.doubt_disagreements(edit self) {
  for slot, values in @marks {
    if values.size > 1 { @doubtful.add(slot) }
  }
}

// Whether a slot has this value after the merge, before any remarks are added.
spec fn survives(start: Start, ours: Marks, theirs: Marks, slot: Slot, value: Text) -> Bool {
  is_sure = not start.doubtful.has(slot)
  if agree(ours, theirs, slot) or (is_sure and agree(theirs, start.marks, slot)) {
    says(ours, slot, value)
  } else if is_sure and agree(ours, start.marks, slot) {
    says(theirs, slot, value)
  } else {
    says(ours, slot, value)
      or says(theirs, slot, value)
      or (value == erased
        and slot.kind is not :remark
        and (is_blank(ours, slot) or is_blank(theirs, slot)))
  }
}

spec fn is_blank(side: Marks, slot: Slot) -> Bool {
  every value: Text { not says(side, slot, value) }
}

fn merge_slot(start: Start, ours: Marks, theirs: Marks, slot: Slot) -> Values {
  claim every value: Text {
    result.has(value) == survives(start, ours, theirs, slot, value)
  }

  (our_values, their_values) = (values_at(ours, slot), values_at(theirs, slot))
  if our_values == their_values { return our_values }
  if not start.doubtful.has(slot) {
    before = values_at(start.marks, slot)
    if their_values == before { return our_values }
    if our_values == before { return their_values }
  }

  var both = our_values.union(their_values)
  if slot.kind is not :remark and (our_values.is_empty() or their_values.is_empty()) {
    both.add(erased)
  }

  both
}

fn merge_slots(start: Start, ours: Marks, theirs: Marks) -> Marks {
  claim every slot: Slot, value: Text {
    says(result, slot, value) == survives(start, ours, theirs, slot, value)
  }

  var merged: Marks = Map()
  slots = ours.keys() + theirs.keys()
  for at, slot in slots {
    invariant every done: Slot, value: Text {
      says(merged, done, value)
        == (slots[..at].has(done) and survives(start, ours, theirs, done, value))
    }

    values = merge_slot(start, ours, theirs, slot)
    if not values.is_empty() { merged[slot] = values }
  }

  merged
}

const dropped = "# a merge dropped "

// The remark that a merge leaves in place of a tempo.
pub fn tempo_remark(slot: Slot, tempo: Str) -> Slot {
  Slot { bar: slot.bar, kind: :remark, name: "{dropped}{slot.name}: {tempo}" }
}

pub fn is_tempo_remark(slot: Slot) -> Bool {
  slot.kind is :remark and slot.name.starts_with(dropped)
}

// Returns the marking that such a remark is about. It may have none if a player has edited it.
pub fn remarked_slot(remark: Slot) -> Slot? {
  score.marking_in(remark.bar, try remark.name.strip_prefix(dropped))
}

// The starting point is only a guess, so no tempo is dropped on its word without a trace.
fn remark_on_dropped_tempos(edit merged: Marks, side: Marks) {
  claim only_adds_remarks(old merged, merged)
  claim every slot: Slot, tempo: Text {
    if slot.kind is :tempo and says(side, slot, tempo) { is_traced(merged, slot, tempo) }
  }

  for slot, tempos in side {
    if slot.kind is :tempo { remark_on_slot(edit merged, slot, tempos) }
  }
}

fn remark_on_slot(edit merged: Marks, slot: Slot, tempos: Values) {
  claim only_adds_remarks(old merged, merged)
  claim every tempo in tempos { is_traced(merged, slot, tempo) }
  claim every added: Slot, value: Text {
    if says(merged, added, value) and not says(old merged, added, value) {
      any tempo in tempos {
        added == tempo_remark(slot, tempo) and not says(old merged, slot, tempo)
      }
    }
  }

  for tempo in tempos {
    invariant only_adds_remarks(old merged, merged)
    invariant every done in tempos { _rest.has(done) or is_traced(merged, slot, done) }

    if not values_at(merged, slot).has(tempo) {
      merged.get_or_insert(tempo_remark(slot, tempo), Set()).add("")
    }
  }
}

pub spec fn is_traced(merged: Marks, slot: Slot, tempo: Text) -> Bool {
  says(merged, slot, tempo) or says(merged, tempo_remark(slot, tempo), "")
}

spec fn only_adds_remarks(before: Marks, after: Marks) -> Bool {
  every slot: Slot, value: Text {
    if says(before, slot, value) {
      says(after, slot, value)
    } else {
      slot.kind is :remark or not says(after, slot, value)
    }
  }
}

// Whether this side's markings stop before the start's do, and none of them is past this slot's
// bar.
spec fn is_cut_off(start: Marks, side: Marks, slot: Slot) -> Bool {
  any later, _ in start {
    later.kind is not :remark and every own, _ in side {
      own.kind is :remark
        or (bar_order(own.bar) < bar_order(later.bar) and bar_order(own.bar) <= bar_order(slot.bar))
    }
  }
}

spec fn may_have_lost(start: Marks, side: Marks, slot: Slot) -> Bool {
  start.has(slot) and is_cut_off(start, side, slot) and not agree(side, start, slot)
}

// Returns the highest bar that has a marking. A remark doesn't count, since half a line reads as
// one.
fn last_bar(all: Marks) -> Text? {
  claim every slot, _ in all {
    slot.kind is :remark or (result is some(last) and bar_order(slot.bar) <= bar_order(last))
  }

  claim if result is some(last) {
    any slot, _ in all { slot.kind is not :remark and slot.bar == last }
  }

  var highest: Text? = none
  for slot, _ in all {
    if slot.kind is :remark or (highest is some(bar) and bar_order(slot.bar) <= bar_order(bar)) {
      continue
    }

    highest = slot.bar
  }

  highest
}

// A side that stops before the start's last bar may have been cut short. Returns the start's slots
// that it lacks or gives differently from its own last bar on.
fn cut_off_slots(start: Marks, side: Marks) -> List<Slot> {
  claim every slot: Slot { result.has(slot) == may_have_lost(start, side, slot) }

  end = last_bar(start) else return []
  stop = last_bar(side)
  if stop is some(bar) and bar_order(bar) >= bar_order(end) { return [] }

  start.keys().filter(slot => {
    is_earlier = stop is some(bar) and bar_order(slot.bar) < bar_order(bar)
    not is_earlier and values_at(side, slot) != start[slot]
  })
}

// Merges the markings of an original, `ours`, with those of its conflict copy, `theirs`.
pub fn merge(start: Start, ours: Marks, theirs: Marks) -> Marks {
  // Whatever either side has written since the start survives, and so does what both still have.
  claim every slot: Slot, value: Text {
    if (says(ours, slot, value) or says(theirs, slot, value))
        and not says(start.marks, slot, value) {
      says(result, slot, value)
    }
  }

  claim every slot: Slot, value: Text {
    if says(ours, slot, value) and says(theirs, slot, value) { says(result, slot, value) }
  }

  // A marking that only one side changed is just as that side has it, even if it was erased, unless
  // that side may have been cut short there.
  claim every slot: Slot {
    if slot.kind is not :remark and not start.doubtful.has(slot) {
      (if agree(theirs, start.marks, slot) and not may_have_lost(start.marks, ours, slot) {
        agree(result, ours, slot)
      })
        and (if agree(ours, start.marks, slot) and not may_have_lost(start.marks, theirs, slot) {
          agree(result, theirs, slot)
        })
    }
  }

  // If both changed a marking, neither side's values are dropped.
  claim every slot: Slot, value: Text {
    if not agree(ours, start.marks, slot)
        and not agree(theirs, start.marks, slot)
        and (says(ours, slot, value) or says(theirs, slot, value)) {
      says(result, slot, value)
    }
  }

  // Nobody wins a slot that's in doubt.
  claim every slot: Slot, value: Text {
    if start.doubtful.has(slot) and (says(ours, slot, value) or says(theirs, slot, value)) {
      says(result, slot, value)
    }
  }

  // Where one side stops before the start's last bar, all that the other has from there on is kept.
  claim every slot: Slot, value: Text {
    if (is_cut_off(start.marks, ours, slot) and says(theirs, slot, value))
        or (is_cut_off(start.marks, theirs, slot) and says(ours, slot, value)) {
      says(result, slot, value)
    }
  }

  // What the short side has there, or its erasure, is kept too, so the two make a disagreement.
  claim every slot: Slot, value: Text {
    if may_have_lost(start.marks, ours, slot) or may_have_lost(start.marks, theirs, slot) {
      is_erasure = value == erased
        and slot.kind is not :remark
        and is_blank(ours, slot) != is_blank(theirs, slot)
      if is_erasure or says(ours, slot, value) or says(theirs, slot, value) {
        says(result, slot, value)
      }
    }
  }

  // An erasure that meets a change is kept beside it, so the two make a disagreement.
  claim every slot: Slot {
    if slot.kind is not :remark
        and not agree(ours, theirs, slot)
        and not agree(ours, start.marks, slot)
        and not agree(theirs, start.marks, slot)
        and (is_blank(ours, slot) or is_blank(theirs, slot)) {
      says(result, slot, erased)
    }
  }

  // No marking is made up, and there's no new disagreement where the two sides agree.
  claim every slot: Slot, value: Text {
    if slot.kind is not :remark and says(result, slot, value) {
      says(ours, slot, value)
        or says(theirs, slot, value)
        or (value == erased and is_blank(ours, slot) != is_blank(theirs, slot))
    }
  }

  // However wrong the start is, each side's tempos are either kept or named in a remark.
  claim every slot: Slot, tempo: Text {
    if slot.kind is :tempo and (says(ours, slot, tempo) or says(theirs, slot, tempo)) {
      says(result, slot, tempo) or says(result, tempo_remark(slot, tempo), "")
    }
  }

  var wary = copy start
  wary.doubtful.extend(cut_off_slots(start.marks, ours) + cut_off_slots(start.marks, theirs))

  var merged = merge_slots(wary, ours, theirs)
  remark_on_dropped_tempos(edit merged, ours)
  remark_on_dropped_tempos(edit merged, theirs)
  merged
}

// Whether `after` is `before` with nothing added but remarks on tempos that only `side` has.
pub spec fn only_remarks_on(side: Marks, before: Marks, after: Marks) -> Bool {
  every slot: Slot, value: Text {
    if says(before, slot, value) {
      says(after, slot, value)
    } else if says(after, slot, value) {
      any lacked: Slot, tempo: Text {
        lacked.kind is :tempo
          and says(side, lacked, tempo)
          and not says(before, lacked, tempo)
          and slot == tempo_remark(lacked, tempo)
      }
    }
  }
}

// Use this in place of a merge for a copy that's probably a repeat, but may be a settlement.
pub fn remark_on_repeat(ours: Marks, theirs: Marks) -> Marks {
  claim only_remarks_on(theirs, ours, result)
  claim every slot: Slot, tempo: Text {
    if slot.kind is :tempo and tempo != erased and says(theirs, slot, tempo) {
      is_traced(result, slot, tempo)
    }
  }

  var remarked = copy ours
  for slot, tempos in theirs {
    invariant only_remarks_on(theirs, ours, remarked)

    if slot.kind is :tempo {
      remark_on_slot(edit remarked, slot, tempos.filter(tempo => tempo != erased))
    }
  }

  remarked
}
