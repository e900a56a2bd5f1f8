// The list of bars to discuss. It's worked out from the markings each time, so a disagreement
// leaves the list as soon as someone deletes the line that lost.
import ./marks { Marks, Slot }
import ./score

// Returns the slots that have several values, and the tempos of each bar that has several tempos.
pub fn disputed_slots(all: Marks) -> List<Slot> {
  var tempos = Map<Text, Set<Text>>()
  for slot, values in all {
    if slot.kind is :tempo { tempos.get_or_insert(slot.bar, Set()).add_all(values) }
  }

  all.keys().filter(slot => {
    if slot.kind is :tempo { tempos[slot.bar].size > 1 } else { all[slot].size > 1 }
  })
}

// Returns one file's part of the list, which is empty if there's nothing to discuss.
pub fn describe(file: Str, all: Marks) -> Text {
  slots = disputed_slots(all).sorted_by(slot => score.bar_order(slot.bar))
  if slots.is_empty() { return "" }

  var text = "{file}\n"
  for slot in slots {
    place = if slot.bar.is_empty() { "at the top" } else { "bar {slot.bar}" }
    text.add("  {place}, {slot.name}: {all[slot].keys().sorted().join("  OR  ")}\n")
  }

  text
}
