// Writing merged or settled markings back into a player's file.
part of score

// The new text wouldn't have read back as the markings that were asked for.
pub data Unwritable {}

Unwritable is Shown {
  fn text(self) -> LogLine {
    "the merged markings wouldn't read back, which is a bug in pencil"
  }
}

// How new lines are written. Those of a disputed slot get a sign, even if its rival has another
// name, since the sign is all that tells a settlement from a repeat.
type Wording { spellings: Map<Slot, Spelling>, disputed: Set<Slot> }

// How a slot's first line was written. `tight_values` has the same for each value's first line.
type Spelling { label: Text, is_tight: Bool = false, tight_values: Map<Text, Bool> = Map() }

// A file's markings now, and those that it's to have, of which `disputed` are disagreements. Only
// the lines of the `changed` slots are rewritten, so the players' own layout stays.
type Plan { current: Marks, wanted: read Marks, disputed: Set<Slot>, changed: Set<Slot> }

// Returns this file's text with `wanted` as its markings. New names and headings are spelled as
// they are in `other`, which has to have each bar that's new.
pub fn Score.rewritten(self, wanted: Marks, other: Score) -> Text {
  claim if succeeds { parse(result).marks() == wanted }

  checked(@text_after(@plan_for(wanted), other), wanted)
}

// Returns this file's text with a settlement's changes, which are all in bars that it has. A
// decided slot is rewritten even if it's only its sign that's wrong.
pub fn Score.settled(self, changes: Marks) -> Text {
  claim if succeeds {
    parse(result).marks() == marks.with_changes(@marks(), changes)
  }

  wanted = marks.with_changes(@marks(), changes)
  var plan = @plan_for(wanted)
  plan.changed.add_all(@wrongly_signed(Set.of(changes.keys()), plan.disputed))
  var text = @text_after(plan, self)

  // An empty file would be taken for one that hasn't arrived, and the same sheet would be refused.
  if text.is_empty() { text = "\n" }
  checked(text, wanted)
}

fn checked(take text: Text, wanted: Marks) -> Text {
  if parse(text).marks() != wanted { fail Unwritable {} }
  text
}

// Plans to rewrite the slots that differ or have become a disagreement.
fn Score.plan_for(self, wanted: Marks) -> Plan {
  current = @marks()
  disputed = Set.of(discussion.disputed_slots(wanted))
  var changed = disputed.difference(Set.of(discussion.disputed_slots(current)))
  for slot, values in current {
    if values_at(wanted, slot) != values { changed.add(slot) }
  }

  Plan { current, wanted, disputed, changed }
}

fn Score.text_after(self, take plan: Plan, other: Score) -> Text {
  Plan { current, wanted, disputed, changed } = take plan
  spellings =
    spellings_in(@sections + other.sections, slot => changed.has(slot) or not current.has(slot))
  wording = Wording { spellings, disputed }
  var score = copy self
  score.replace_changed(changed, wanted, wording)

  var additions = Map<Text, List<Line>>()
  for slot, _ in wanted {
    if current.has(slot) { continue }
    additions.get_or_insert(slot.bar, []).append(lines_of(slot, wanted, wording))
  }

  score.add(additions, wanted, other)
  score.text()
}

fn Score.wrongly_signed(self, slots: Set<Slot>, disputed: Set<Slot>) -> Set<Slot> {
  var wrong = Set<Slot>()
  for section in @sections {
    section.each_mark(mark => {
      has_sign = mark.sign is not :absent
      if slots.has(mark.slot) and has_sign != disputed.has(mark.slot) { wrong.add(mark.slot) }
    })
  }

  wrong
}

fn spellings_in(sections: [Section], is_wanted: fn(Slot) -> Bool) -> Map<Slot, Spelling> {
  var spellings = Map<Slot, Spelling>()
  for section in sections {
    section.each_mark(mark => {
      if not is_wanted(mark.slot) { return }
      Mark { slot, label, value, is_tight, .. } = mark
      edit spelling = spellings.get_or_insert(slot, Spelling { label, is_tight })
      if not spelling.tight_values.has(value) { spelling.tight_values[value] = is_tight }
    })
  }

  spellings
}

// The values are sorted, so that two machines that make the same merge write the same lines.
fn lines_of(slot: Slot, wanted: Marks, wording: Wording) -> List<Line> {
  values = values_at(wanted, slot).keys().sorted()
  spelling = wording.spellings.get(slot) else Spelling { label: slot.name }
  (sign, prefix) = if wording.disputed.has(slot) {
    (Sign.leading, dispute_sign)
  } else {
    (Sign.absent, "")
  }

  values.map(value => {
    (label, is_tight) = (spelling.label, spelling.tight_values.get(value) else spelling.is_tight)
    colon = if is_tight { ":" } else { ": " }
    Line {
      text: placed_in(
        slot.bar,
        if slot.kind is :remark { label } else { "{prefix}{label}{colon}{value}" },
      ),
      mark: Mark { slot, label, value, sign, is_tight },
    }
  })
}

// Lays out a line so that it's read as part of this bar, even if it begins like a heading.
fn placed_in(bar: Str, words: Str) -> Text {
  // Words such as "bar 13" can only be a remark in a heading, so the bar is written again for them.
  if heading.parse(words, is_indented: true) is not none { return "bar {bar}, {words}" }

  needs_indent = not bar.is_empty() or heading.parse(words, is_indented: false) is not none
  if needs_indent { "  {words}" } else { words }
}

// A changed slot's new lines go where its first line was, or just below if that was a heading.
fn Score.replace_changed(edit self, changed: Set<Slot>, wanted: Marks, wording: Wording) {
  var replaced = Set<Slot>()
  for edit section in @sections {
    var first_lines = List<Line>()
    if section.heading?.mark is some(mark) and changed.has(mark.slot) {
      if replaced.add(mark.slot) { first_lines = lines_of(mark.slot, wanted, wording) }
      section.shorten_heading()
    }

    for line in replace(edit section.lines, first_lines) {
      if line.mark is some(mark) and changed.has(mark.slot) {
        if replaced.add(mark.slot) { section.lines.append(lines_of(mark.slot, wanted, wording)) }
      } else {
        section.lines.push(line)
      }
    }
  }
}

// Removes whatever follows the bar in the heading.
fn Section.shorten_heading(edit self) {
  words = single_spaced(@heading?.text else panic("a bar has a heading"))
  found = heading.parse(words, is_indented: false) else panic("it was read as a heading")
  @heading = Line { text: found.spelling, mark: none }
}

// Adds lines to their bars. A new bar goes before the first one with a higher number.
fn Score.add(edit self, take additions: Map<Text, List<Line>>, wanted: Marks, other: Score) {
  for edit section in @sections {
    if additions.swap_remove(section.bar) is some(lines) { section.add(lines) }
  }

  if additions.is_empty() { return }

  var new_bars =
    other.sections_for(additions, wanted).sorted_by(section => bar_order(section.bar)).reversed()
  for section in replace(edit @sections, []) {
    while new_bars.last() is some(next) and bar_order(next.bar) < bar_order(section.bar) {
      @push_bar(next)
      _ = new_bars.pop()
    }

    @sections.push(section)
  }

  for section in reverse new_bars { @push_bar(section) }
}

// Puts each bar's lines under the first heading that this file has for it.
fn Score.sections_for(self, take additions: Map<Text, List<Line>>, wanted: Marks) -> List<Section> {
  own = @marks()
  var sections = List<Section>()
  for written in @sections {
    lines = additions.swap_remove(written.bar) else continue
    var section = Section { bar: written.bar, heading: written.heading, lines }
    if written.heading?.mark is some(mark) {
      if values_at(wanted, mark.slot) == own[mark.slot] {
        section.lines.retain(line => line.mark?.slot != mark.slot or line.mark?.value != mark.value)
      } else {
        section.shorten_heading()
      }
    }

    sections.push(section)
  }

  sections
}

// Blank lines at the end of a section separate it from the next, so they stay last.
fn Section.add(edit self, take lines: List<Line>) {
  last_mark = @lines.find_last_where(line => line.mark is not none) else -1
  gap = @lines.split_off(last_mark + 1)
  @lines.append(lines + gap)
}

// The new bar ends with a blank line if the one before it does.
fn Score.push_bar(edit self, take section: Section) {
  if @sections.last()?.lines.last() is some(line) and line.mark is none { section.lines.push(line) }
  @sections.push(section)
}

fn Score.text(self) -> Text {
  ending = if @uses_crlf { "\r\n" } else { "\n" }
  var text = ""
  if @has_byte_order_mark { text.add(byte_order_mark) }
  for section in @sections {
    if section.heading is some(line) { text.add("{line.text}{ending}") }
    for line in section.lines { text.add("{line.text}{ending}") }
  }

  text
}
