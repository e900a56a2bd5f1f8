// The list of bars to discuss. It's worked out from the markings each time, so a disagreement
// leaves the list as soon as someone deletes the line that lost, and a dropped tempo as soon as
// someone deletes its remark.
import ./marks { Marks, Slot, says }
import ./merge { erased, is_tempo_remark, tempo_remark }
import ./score

spec fn has_tempo(all: Marks, bar: Text, tempo: Text) -> Bool {
  any slot: Slot {
    slot.kind is :tempo and slot.bar == bar and says(all, slot, tempo) and tempo != erased
  }
}

spec fn has_two_tempos(all: Marks, bar: Text) -> Bool {
  any one: Text, other: Text {
    one != other and has_tempo(all, bar, one) and has_tempo(all, bar, other)
  }
}

// Returns the slots that have several values, and the tempos of each bar that has several tempos.
// `erased` stays in a file if that side wins, and isn't a tempo.
pub fn disputed_slots(all: Marks) -> List<Slot> {
  claim every slot: Slot, one: Text, other: Text {
    if says(all, slot, one) and says(all, slot, other) and one != other { result.has(slot) }
  }

  claim every first: Slot, second: Slot, one: Text, other: Text {
    if first.kind is :tempo
        and second.kind is :tempo
        and first.bar == second.bar
        and says(all, first, one)
        and says(all, second, other)
        and one != other
        and one != erased
        and other != erased {
      result.has(first)
    }
  }

  // Nothing else is picked.
  claim every slot in result {
    all.has(slot)
      and (all[slot].size > 1
        or (slot.kind is :tempo and not says(all, slot, erased) and has_two_tempos(all, slot.bar)))
  }

  var tempos = Map<Text, Set<Text>>()
  for slot, values in all {
    invariant every done: Slot, tempo: Text {
      if done.kind is :tempo
          and says(all, done, tempo)
          and tempo != erased
          and not _rest.has(done) {
        tempos.get(done.bar) is some(of_bar) and of_bar.has(tempo)
      }
    }

    invariant every bar: Text, tempo: Text {
      if tempos.get(bar) is some(of_bar) and of_bar.has(tempo) { has_tempo(all, bar, tempo) }
    }

    if slot.kind is :tempo {
      edit of_bar = tempos.get_or_insert(slot.bar, Set())
      of_bar.add_all(values)
      _ = of_bar.swap_remove(erased)
    }
  }

  prove every bar, of_bar in tempos {
    if of_bar.size > 1 { has_two_tempos(all, bar) }
  } by {
    if of_bar.size > 1 {
      prove of_bar.keys()[0] != of_bar.keys()[1]
        and has_tempo(all, bar, of_bar.keys()[0])
        and has_tempo(all, bar, of_bar.keys()[1])
    }
  }

  all.keys().filter(slot => {
    is_tempo = slot.kind is :tempo and not all[slot].has(erased)
    all[slot].size > 1 or (is_tempo and tempos[slot.bar].size > 1)
  })
}

fn place_of(slot: Slot) -> Text {
  if slot.bar.is_empty() { "at the top" } else { "bar {slot.bar}" }
}

fn line_for(all: Marks, slot: Slot) -> Text {
  claim result.contains(slot.bar) and result.contains(slot.name)
  claim every value: Text {
    if says(all, slot, value) { result.contains(value) }
  }

  "  {place_of(slot)}, {slot.name}: {choice_between(all[slot].keys().sorted())}\n"
}

fn choice_between(values: [Text]) -> Text {
  claim every value in values { result.contains(value) }

  var text = ""
  for at, value in values {
    if at > 0 { text.add("  OR  ") }
    text.add(value)
  }

  text
}

fn line_for_remark(remark: Slot) -> Text {
  "  {place_of(remark)}, {remark.name.trim_prefix("# ")}\n"
}

data Item { bar: Text, line: Text }

// Returns one file's part of the list, which is empty if there's nothing to discuss.
pub fn describe(file: Str, all: Marks) -> Text {
  claim result.is_empty()
    == (disputed_slots(all).is_empty() and not all.keys().any(is_tempo_remark))
  claim every slot in disputed_slots(all) { result.contains(line_for(all, slot)) }

  // A tempo that a merge has only kept in a remark is listed under its bar.
  claim every slot: Slot, tempo: Text {
    if all.has(tempo_remark(slot, tempo)) {
      result.contains("  {place_of(slot)}, a merge dropped {slot.name}: {tempo}\n")
    }
  }

  disputes = disputed_slots(all).map(slot => Item { bar: slot.bar, line: line_for(all, slot) })
  dropped = all.keys()
    .filter(is_tempo_remark)
    .map(slot => Item { bar: slot.bar, line: line_for_remark(slot) })

  // The sort is stable, so each bar's disagreements stay first.
  items = (disputes + dropped).sorted_by(item => score.bar_order(item.bar))
  if items.is_empty() { return "" }

  var text = "{file}\n"
  for at, item in items {
    invariant not text.is_empty() and every done in items[..at] { text.contains(done.line) }

    text.add(item.line)
  }

  text
}
