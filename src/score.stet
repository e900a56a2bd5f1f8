// A file of markings as the players wrote it. Any text can be read as one, since a line that isn't
// a bar's heading or a marking is a remark.
part rewrite

import unicode
import ./discussion
import ./heading
import ./marks { Kind, Marks, Slot, values_at }

pub type Score { sections: List<Section>, has_byte_order_mark: Bool, uses_crlf: Bool }

// A bar's heading and the lines below it. The first section has no heading.
type Section { bar: Text, heading: Line?, lines: List<Line> = [] }

// A blank line has no mark, and nor has a heading with nothing after its bar.
type Line { text: Text, mark: Mark? }

// `label` is the slot's name as it was spelled. A tight mark has no space after its colon, which
// may really be part of a link or a time.
type Mark { slot: Slot, label: Text, value: Text, has_sign: Bool = false, is_tight: Bool = false }

const byte_order_mark = "\u{feff}"

// A merge puts this before each side of a disagreement, to catch the eye.
const dispute_sign = "? "

pub fn parse(text: Str) -> Score {
  var sections = List<Section>(), section = Section { bar: "", heading: none }
  for line in text.lines() {
    words = single_spaced(line)
    if heading.parse(words, is_indented(line)) is some(found) {
      first = Line { text: line, mark: parse_mark(found.bar, found.rest) }
      sections.push(replace(edit section, Section { bar: found.bar, heading: first }))
    } else {
      section.lines.push(Line { text: line, mark: parse_mark(section.bar, words) })
    }
  }

  sections.push(section)
  Score {
    sections,
    has_byte_order_mark: text.starts_with(byte_order_mark),
    uses_crlf: text.contains("\r\n"),
  }
}

// Word processors put in other kinds of space, and joining two files can leave a byte order mark in
// the middle.
pub fn single_spaced(line: Str) -> Text {
  var plain = ""
  for char in line.chars {
    plain.push_char(if char.is_space() or char == '\u{feff}' { ' ' } else { char })
  }

  plain.words().list().join(" ")
}

pub fn is_indented(line: Str) -> Bool {
  for char in line.chars {
    if char != '\u{feff}' { return char.is_space() }
  }

  false
}

fn parse_mark(bar: Str, words: Str) -> Mark? {
  if words.is_empty() { return none }
  (label, value, is_tight) = split_marking(words)
    else return Mark { slot: Slot { bar, kind: :remark, name: words }, label: words, value: "" }

  name = unicode.name_key(label)
  kind: Kind = if name == "tempo" or name.ends_with(" tempo") { :tempo } else { :marking }
  has_sign = words.starts_with(dispute_sign)
  Mark { slot: Slot { bar, kind, name }, label, value, has_sign, is_tight }
}

// Returns what these words would say as a line of this bar, or none if they're empty.
pub fn slot_and_value(bar: Str, words: Str) -> (Slot, Text)? {
  mark = try parse_mark(bar, words)
  (mark.slot, mark.value)
}

// Returns the slot that these words would give a value to, or none if they're only a remark.
pub fn marking_in(bar: Str, words: Str) -> Slot? {
  claim if result is some(slot) { slot.kind is not :remark }

  (slot, _) = try slot_and_value(bar, words)
  if slot.kind is :remark { none } else { slot }
}

// Returns the label and the value of "cello bowing: down", and whether it's tight. A tempo needs no
// colon.
fn split_marking(words: Str) -> (Str, Str, Bool)? {
  var line = words
  while line.strip_prefix(dispute_sign) is some(rest) { line = rest }
  if line.starts_with("#") { return none }
  if line.lower_ascii().starts_with("tempo") and line.get(5) is some(' ' | '=') {
    value = line[5..].trim().trim_prefix("=").trim()
    if value.get(0) is some(first) and (first.is_digit() or not value.has(':')) {
      return (line[..5], value, false)
    }
  }

  (label, some(value)) = line.cut(':') else return none
  if label.is_blank() or value.is_blank() { return none }
  (label.trim(), value.trim(), not value.starts_with(" "))
}

// Other text files may share the folder, and they aren't ours to merge.
pub fn Score.has_bars(self) -> Bool { @sections.size > 1 }

pub fn Score.marks(self) -> Marks { @marks_where(_ => true) }

pub fn Score.marks_where(self, is_wanted: fn(Slot) -> Bool) -> Marks {
  var found: Marks = Map()
  for section in @sections {
    section.each_mark(mark => {
      if is_wanted(mark.slot) { found.get_or_insert(mark.slot, Set()).add(mark.value) }
    })
  }

  found
}

// Returns the slots in which one side of a disagreement is left, still with its sign.
pub fn Score.settled_slots(self) -> Set<Slot> {
  var signed = Set<Slot>()
  for section in @sections {
    for line in section.lines {
      if line.mark is some(mark) and line.text.trim_start().starts_with(dispute_sign) {
        signed.add(mark.slot)
      }
    }
  }

  if signed.is_empty() { return signed }
  all = @marks()
  signed.retain(slot => all[slot].size == 1)
  signed
}

fn Section.each_mark(self, visit: fn(Mark)) {
  if @heading?.mark is some(mark) { visit(mark) }
  for line in @lines {
    if line.mark is some(mark) { visit(mark) }
  }
}

// Sorts bar 9 before bar 12, and that before 12a.
pub fn bar_order(bar: Str) -> (Int, Str) {
  (bar.bytes.find_where(byte => not byte.is_digit()) else bar.size, bar)
}
