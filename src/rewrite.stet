// Writing merged markings back into a player's file.
part of score

// The new text wouldn't have read back as the markings that were asked for.
pub data Unwritable {}

Unwritable is Shown {
  fn text(self) -> LogLine {
    "the merged markings wouldn't read back, which is a bug in pencil"
  }
}

// Returns this file's text with `wanted` as its markings. Only the slots that differ are rewritten,
// so the players' own layout stays. New names are spelled as they are in `other`.
pub fn Score.rewritten(self, wanted: Marks, other: Score) -> Text {
  claim if succeeds { parse(result).marks() == wanted }

  current = @marks()
  labels = labels_in(@sections + other.sections)
  var score = copy self
  score.replace_changed(current, wanted, labels)

  var additions = Map<Text, List<Line>>()
  for slot, _ in wanted {
    if current.has(slot) { continue }
    additions.get_or_insert(slot.bar, []).append(lines_of(slot, wanted, labels))
  }

  score.add(additions)
  text = score.text()
  if parse(text).marks() != wanted { fail Unwritable {} }
  text
}

// Returns the first spelling of each slot's name.
fn labels_in(sections: [Section]) -> Map<Slot, Text> {
  var labels = Map<Slot, Text>()
  for section in sections {
    for line in section.lines {
      if line.mark is some(mark) and not labels.has(mark.slot) { labels[mark.slot] = mark.label }
    }
  }

  labels
}

// The values are sorted, so that two machines that make the same merge write the same lines.
fn lines_of(slot: Slot, wanted: Marks, labels: Map<Slot, Text>) -> List<Line> {
  values = values_at(wanted, slot).keys().sorted()
  label = labels.get(slot) else slot.name
  indent = if slot.bar.is_empty() { "" } else { "  " }
  sign = if values.size > 1 { dispute_sign } else { "" }
  values.map(value => Line {
    text: if slot.kind is :remark { "{indent}{label}" } else { "{indent}{sign}{label}: {value}" },
    mark: Mark { slot, label, value },
  })
}

// A changed slot's new lines go where its first line was.
fn Score.replace_changed(edit self, current: Marks, wanted: Marks, labels: Map<Slot, Text>) {
  var replaced = Set<Slot>()
  for edit section in @sections {
    for line in replace(edit section.lines, []) {
      if line.mark is some(mark) and values_at(wanted, mark.slot) != current[mark.slot] {
        if replaced.add(mark.slot) { section.lines.append(lines_of(mark.slot, wanted, labels)) }
      } else {
        section.lines.push(line)
      }
    }
  }
}

// Adds lines to their bars. A new bar goes before the first one with a higher number.
fn Score.add(edit self, take additions: Map<Text, List<Line>>) {
  for edit section in @sections {
    if additions.swap_remove(section.bar) is some(lines) { section.add(lines) }
  }

  var new_bars = additions.keys().sorted_by(bar => bar_order(bar)).reversed()
  for section in replace(edit @sections, []) {
    while new_bars.last() is some(bar) and bar_order(bar) < bar_order(section.bar) {
      @push_bar(bar, additions[bar])
      _ = new_bars.pop()
    }

    @sections.push(section)
  }

  for bar in reverse new_bars { @push_bar(bar, additions[bar]) }
}

// Blank lines at the end of a section separate it from the next, so they stay last.
fn Section.add(edit self, take lines: List<Line>) {
  last_mark = @lines.find_last_where(line => line.mark is not none) else -1
  gap = @lines.split_off(last_mark + 1)
  @lines.append(lines + gap)
}

// The new bar ends with a blank line if the one before it does.
fn Score.push_bar(edit self, bar: Str, take lines: List<Line>) {
  if @sections.last()?.lines.last() is some(line) and line.mark is none { lines.push(line) }
  @sections.push(Section { bar, heading: "bar {bar}", lines })
}

fn Score.text(self) -> Text {
  ending = if @uses_crlf { "\r\n" } else { "\n" }
  var text = ""
  if @has_byte_order_mark { text.add(byte_order_mark) }
  for section in @sections {
    if section.heading is some(heading) { text.add("{heading}{ending}") }
    for line in section.lines { text.add("{line.text}{ending}") }
  }

  text
}
