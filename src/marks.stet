// What a file says about the music, apart from how it's laid out.
import codec
import sha256

// The place of one marking, such as the cello's bowing in bar 12. `bar` is empty for the lines
// above the first bar.
pub data Slot { bar: Text, kind: Kind, name: Text }

// A remark is a line of free text. It's named by that text, and its only value is empty.
pub type Kind = tempo | marking | remark

// What's written in a slot. More than one value is a disagreement.
pub type Values = Set<Text>

pub type Marks = Map<Slot, Values>

pub fn values_at(marks: Marks, slot: Slot) -> Values { marks.get(slot) else Set() }

// Whether the markings give this value to this slot.
pub spec fn says(marks: Marks, slot: Slot, value: Text) -> Bool {
  marks.get(slot) is some(values) and values.has(value)
}

// Whether two versions have the same values in this slot.
pub spec fn agree(one: Marks, other: Marks, slot: Slot) -> Bool {
  every value: Text { says(one, slot, value) == says(other, slot, value) }
}

// Gives each slot of `changes` just its values there. One that has none is removed.
pub fn with_changes(marks: Marks, changes: Marks) -> Marks {
  claim every slot: Slot, value: Text {
    says(result, slot, value) == says(if changes.has(slot) { changes } else { marks }, slot, value)
  }

  var changed = copy marks
  for slot, values in changes {
    invariant every other: Slot, value: Text {
      is_done = changes.has(other) and not _rest.has(other)
      says(changed, other, value)
        == if is_done { says(changes, other, value) } else { says(marks, other, value) }
    }

    changed[slot] = values
  }

  changed.retain((_, values) => not values.is_empty())
  changed
}

// Returns a text that's the same for the same markings, whatever their order.
pub fn fingerprint(marks: Marks) -> Text {
  // Reading a file turns every tab into a space, so a tab can separate the parts.
  lines = marks.map((slot, values) => {
    "{slot.bar}\t{slot.kind.name}\t{slot.name}\t{values.keys().sorted().join("\t")}"
  })

  codec.hex(sha256.sha256(lines.sorted().join("\n")))
}
