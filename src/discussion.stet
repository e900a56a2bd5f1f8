// The list of bars to discuss. It's worked out from the markings each time, so a disagreement
// leaves the list as soon as someone deletes the line that lost, and a dropped tempo as soon as
// someone deletes its remark. list_line.stet reads its lines back.
import ./marks { Marks, Slot, says, values_at }
import ./merge { erased, is_tempo_remark, tempo_remark }
import ./score

spec fn has_tempo(all: Marks, bar: Text, tempo: Text) -> Bool {
  any slot: Slot {
    slot.kind is :tempo and slot.bar == bar and says(all, slot, tempo) and tempo != erased
  }
}

spec fn has_two_tempos(all: Marks, bar: Text) -> Bool {
  any one: Text, other: Text {
    one != other and has_tempo(all, bar, one) and has_tempo(all, bar, other)
  }
}

// Returns the slots that have several values, and the tempos of each bar that has several tempos.
// `erased` stays in a file if that side wins, and isn't a tempo.
pub fn disputed_slots(all: Marks) -> List<Slot> {
  claim every slot: Slot, one: Text, other: Text {
    if says(all, slot, one) and says(all, slot, other) and one != other { result.has(slot) }
  }

  claim every first: Slot, second: Slot, one: Text, other: Text {
    if first.kind is :tempo
        and second.kind is :tempo
        and first.bar == second.bar
        and says(all, first, one)
        and says(all, second, other)
        and one != other
        and one != erased
        and other != erased {
      result.has(first)
    }
  }

  // Nothing else is picked.
  claim every slot in result {
    all.has(slot)
      and (all[slot].size > 1
        or (slot.kind is :tempo and not says(all, slot, erased) and has_two_tempos(all, slot.bar)))
  }

  var tempos = Map<Text, Set<Text>>()
  for slot, values in all {
    invariant every done: Slot, tempo: Text {
      if done.kind is :tempo
          and says(all, done, tempo)
          and tempo != erased
          and not _rest.has(done) {
        tempos.get(done.bar) is some(of_bar) and of_bar.has(tempo)
      }
    }

    invariant every bar: Text, tempo: Text {
      if tempos.get(bar) is some(of_bar) and of_bar.has(tempo) { has_tempo(all, bar, tempo) }
    }

    if slot.kind is :tempo {
      edit of_bar = tempos.get_or_insert(slot.bar, Set())
      of_bar.add_all(values)
      _ = of_bar.swap_remove(erased)
    }
  }

  prove every bar, of_bar in tempos {
    if of_bar.size > 1 { has_two_tempos(all, bar) }
  } by {
    if of_bar.size > 1 {
      prove of_bar.keys()[0] != of_bar.keys()[1]
        and has_tempo(all, bar, of_bar.keys()[0])
        and has_tempo(all, bar, of_bar.keys()[1])
    }
  }

  all.keys().filter(slot => {
    is_tempo = slot.kind is :tempo and not all[slot].has(erased)
    all[slot].size > 1 or (is_tempo and tempos[slot.bar].size > 1)
  })
}

// What the list calls the lines above the first bar.
pub const top = "at the top"

fn place_of(slot: Slot) -> Text {
  if slot.bar.is_empty() { top } else { "bar {slot.bar}" }
}

// Returns the marking that a listed slot is about, which is the slot itself unless it's a remark.
pub fn marking_of(listed: Slot) -> Slot? {
  claim if result is some(marking) { marking.kind is not :remark }

  if listed.kind is :remark { merge.remarked_slot(listed) } else { listed }
}

// Returns what a dropped tempo's line says before its "NOW".
pub fn dropped_tempo(remark: Slot) -> Text { "{place_of(remark)}, {remark.name.trim_prefix("# ")}" }

// Returns a slot's line of the list, without its indent.
pub fn line_for(all: Marks, slot: Slot) -> Text {
  claim result.contains(slot.bar)
  claim result.contains(if slot.kind is :remark { slot.name.trim_prefix("# ") } else { slot.name })
  claim every value: Text {
    if marking_of(slot) is some(marking) and says(all, marking, value) { result.contains(value) }
  }

  if slot.kind is :remark {
    "{dropped_tempo(slot)}  NOW  {present_values(all, slot)}"
  } else {
    "{place_of(slot)}, {slot.name}: {present_values(all, slot)}"
  }
}

fn present_values(all: Marks, listed: Slot) -> Text {
  claim every value: Text {
    if marking_of(listed) is some(marking) and says(all, marking, value) { result.contains(value) }
  }

  values = values_at(all, marking_of(listed) else return erased)
  if values.is_empty() { erased } else { choice_between(values.keys().sorted()) }
}

fn choice_between(values: [Text]) -> Text {
  claim every value in values { result.contains(value) }

  var text = ""
  for at, value in values {
    if at > 0 { text.add("  OR  ") }
    text.add(value)
  }

  text
}

// Returns the slots that have a line on the list, in its order. A file with no bars may not be a
// score, so only what a merge wrote there counts.
pub fn listed_slots(all: Marks, has_bars: Bool) -> List<Slot> {
  claim every slot: Slot {
    result.has(slot)
      == ((has_bars and disputed_slots(all).has(slot)) or (all.has(slot) and is_tempo_remark(slot)))
  }

  disputes = if has_bars { disputed_slots(all) } else { [] }

  // The sort is stable, so each bar's disagreements stay first.
  (disputes + all.keys().filter(is_tempo_remark)).sorted_by(slot => score.bar_order(slot.bar))
}

proof fn spell_out_remark(all: Marks, slot: Slot, tempo: Text) {
  claim "  {line_for(all, tempo_remark(slot, tempo))}\n"
    == "  {place_of(slot)}, a merge dropped {slot.name}: {tempo}  NOW  {present_values(all, tempo_remark(slot, tempo))}\n"
  claim is_tempo_remark(tempo_remark(slot, tempo))
}

// Returns one file's part of the list, which is empty if there's nothing to discuss.
pub fn describe(file: Str, all: Marks, has_bars: Bool) -> Text {
  claim result.is_empty()
    == ((not has_bars or disputed_slots(all).is_empty()) and not all.keys().any(is_tempo_remark))
  claim every slot in listed_slots(all, has_bars) { result.contains("  {line_for(all, slot)}\n") }

  // A tempo that a merge has only kept in a remark is listed under its bar.
  claim every slot: Slot, tempo: Text {
    if all.has(tempo_remark(slot, tempo)) {
      now = present_values(all, tempo_remark(slot, tempo))
      result.contains("  {place_of(slot)}, a merge dropped {slot.name}: {tempo}  NOW  {now}\n")
    }
  }

  slots = listed_slots(all, has_bars)
  if slots.is_empty() { return "" }

  var text = "{file}\n"
  for at, slot in slots {
    invariant every done in slots[..at] { text.contains("  {line_for(all, done)}\n") }

    text.add("  {line_for(all, slot)}\n")
  }

  prove every slot: Slot, tempo: Text {
    if all.has(tempo_remark(slot, tempo)) {
      now = present_values(all, tempo_remark(slot, tempo))
      text.contains("  {place_of(slot)}, a merge dropped {slot.name}: {tempo}  NOW  {now}\n")
    }
  } by {
    spell_out_remark(all, slot, tempo)

    // The remark is a listed slot, so it has its line. Without these, the proof needs a long
    // search.
    if all.has(tempo_remark(slot, tempo)) {
      prove slots.has(tempo_remark(slot, tempo))
      prove text.contains("  {line_for(all, tempo_remark(slot, tempo))}\n")
    }
  }

  text
}
