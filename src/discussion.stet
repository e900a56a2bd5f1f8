// The list of bars to discuss. It's worked out from the markings each time, so a disagreement
// leaves the list as soon as someone deletes the line that lost.
import ./marks { Marks, Slot, says }
import ./score

// Returns the slots that have several values, and the tempos of each bar that has several tempos.
pub fn disputed_slots(all: Marks) -> List<Slot> {
  claim every slot: Slot, one: Text, other: Text {
    if says(all, slot, one) and says(all, slot, other) and one != other { result.has(slot) }
  }

  claim every first: Slot, second: Slot, one: Text, other: Text {
    if first.kind is :tempo
        and second.kind is :tempo
        and first.bar == second.bar
        and says(all, first, one)
        and says(all, second, other)
        and one != other {
      result.has(first)
    }
  }

  var tempos = Map<Text, Set<Text>>()
  for slot, values in all {
    invariant every done: Slot, tempo: Text {
      if done.kind is :tempo and says(all, done, tempo) and not _rest.has(done) {
        tempos.get(done.bar) is some(of_bar) and of_bar.has(tempo)
      }
    }

    if slot.kind is :tempo { tempos.get_or_insert(slot.bar, Set()).add_all(values) }
  }

  all.keys().filter(slot => {
    if slot.kind is :tempo { tempos[slot.bar].size > 1 } else { all[slot].size > 1 }
  })
}

// Returns one file's part of the list, which is empty if there's nothing to discuss.
pub fn describe(file: Str, all: Marks) -> Text {
  slots = disputed_slots(all).sorted_by(slot => score.bar_order(slot.bar))
  if slots.is_empty() { return "" }

  var text = "{file}\n"
  for slot in slots {
    place = if slot.bar.is_empty() { "at the top" } else { "bar {slot.bar}" }
    text.add("  {place}, {slot.name}: {all[slot].keys().sorted().join("  OR  ")}\n")
  }

  text
}
