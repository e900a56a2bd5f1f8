// A file of markings as the players wrote it. Any text can be read as one, since a line that isn't
// a bar's heading or a marking is a remark.
part rewrite

import unicode
import ./discussion
import ./heading
import ./marks { Kind, Marks, Slot, values_at }

pub type Score { sections: List<Section>, has_byte_order_mark: Bool, uses_crlf: Bool }

// A bar's heading and the lines below it. The first section has no heading.
type Section { bar: Text, heading: Line?, lines: List<Line> = [] }

// A blank line has no mark, and nor has a heading with nothing after its bar.
type Line { text: Text, mark: Mark? }

// `label` is the slot's name as it was spelled. A tight mark has no space after its colon, which
// may really be part of a link or a time.
type Mark { slot: Slot, label: Text, value: Text, sign: Sign, is_tight: Bool = false }

// How a mark is written with a question mark. Any sign makes it look disputed, so a decision has to
// put either kind right. But a merge only adds leading ones, so no other is taken to show that a
// player deleted the rival line. Saved receipts go by that too.
type Sign =
  | absent
  | leading    // The line begins with `dispute_sign`, after a plain indent. It may be a remark.
  | elsewhere  // It's in a heading, or has another kind of space beside it.

const byte_order_mark = "\u{feff}"

// A merge puts this before each side of a disagreement, to catch the eye.
const dispute_sign = "? "

pub fn parse(text: Str) -> Score {
  var sections = List<Section>(), section = Section { bar: "", heading: none }
  for line in text.lines() {
    words = single_spaced(line)
    if heading.parse(words, is_indented(line)) is some(found) {
      first = Line { text: line, mark: parse_mark(found.bar, found.rest, line) }
      sections.push(replace(edit section, Section { bar: found.bar, heading: first }))
    } else {
      section.lines.push(Line { text: line, mark: parse_mark(section.bar, words, line) })
    }
  }

  sections.push(section)
  Score {
    sections,
    has_byte_order_mark: text.starts_with(byte_order_mark),
    uses_crlf: text.contains("\r\n"),
  }
}

// Word processors put in other kinds of space, and joining two files can leave a byte order mark in
// the middle.
pub fn single_spaced(line: Str) -> Text {
  var plain = ""
  for char in line.chars {
    plain.push_char(if char.is_space() or char == '\u{feff}' { ' ' } else { char })
  }

  plain.words().list().join(" ")
}

pub fn is_indented(line: Str) -> Bool {
  for char in line.chars {
    if char != '\u{feff}' { return char.is_space() }
  }

  false
}

// `words` are the single-spaced words of `line`, without any heading.
fn parse_mark(bar: Str, words: Str, line: Str) -> Mark? {
  if words.is_empty() { return none }
  sign = sign_of(words, line)
  (label, value, is_tight) = split_marking(words) else return Mark {
    slot: Slot { bar, kind: :remark, name: words },
    label: words,
    value: "",
    sign,
  }

  name = unicode.name_key(label)
  kind: Kind = if name == "tempo" or name.ends_with(" tempo") { :tempo } else { :marking }
  Mark { slot: Slot { bar, kind, name }, label, value, sign, is_tight }
}

fn sign_of(words: Str, line: Str) -> Sign {
  if not words.starts_with("?") { return :absent }
  if line.trim_start().starts_with(dispute_sign) { return :leading }
  if words.starts_with(dispute_sign) { :elsewhere } else { :absent }
}

// Returns what these words would say as a line of this bar, or none if they're empty.
pub fn slot_and_value(bar: Str, words: Str) -> (Slot, Text)? {
  mark = try parse_mark(bar, words, line: words)
  (mark.slot, mark.value)
}

// Returns the slot that these words would give a value to, or none if they're only a remark.
pub fn marking_in(bar: Str, words: Str) -> Slot? {
  claim if result is some(slot) { slot.kind is not :remark }

  (slot, _) = try slot_and_value(bar, words)
  if slot.kind is :remark { none } else { slot }
}

// Returns the label and the value of "cello bowing: down", and whether it's tight. A tempo needs no
// colon.
fn split_marking(words: Str) -> (Str, Str, Bool)? {
  var line = words
  while line.strip_prefix(dispute_sign) is some(rest) { line = rest }
  if line.starts_with("#") { return none }
  if line.lower_ascii().starts_with("tempo") and line.get(5) is some(' ' | '=') {
    value = line[5..].trim().trim_prefix("=").trim()
    if value.get(0) is some(first) and (first.is_digit() or not value.has(':')) {
      return (line[..5], value, false)
    }
  }

  (label, some(value)) = line.cut(':') else return none
  if label.is_blank() or value.is_blank() { return none }
  (label.trim(), value.trim(), not value.starts_with(" "))
}

// Other text files may share the folder, and they aren't ours to merge.
pub fn Score.has_bars(self) -> Bool { @sections.size > 1 }

pub fn Score.marks(self) -> Marks { @marks_where(_ => true) }

pub fn Score.marks_where(self, is_wanted: fn(Slot) -> Bool) -> Marks {
  var found: Marks = Map()
  for section in @sections {
    section.each_mark(mark => {
      if is_wanted(mark.slot) { found.get_or_insert(mark.slot, Set()).add(mark.value) }
    })
  }

  found
}

// Returns the slots in which one side of a disagreement is left, still with its sign.
pub fn Score.settled_slots(self) -> Set<Slot> {
  var signed = Set<Slot>()
  for section in @sections {
    section.each_mark(mark => {
      if mark.sign is :leading { signed.add(mark.slot) }
    })
  }

  if signed.is_empty() { return signed }
  all = @marks()
  signed.retain(slot => all[slot].size == 1)
  signed
}

fn Section.each_mark(self, visit: fn(Mark)) {
  if @heading?.mark is some(mark) { visit(mark) }
  for line in @lines {
    if line.mark is some(mark) { visit(mark) }
  }
}

// Sorts bar 9 before bar 12, and that before 12a.
pub fn bar_order(bar: Str) -> (Int, Str) {
  (bar.bytes.find_where(byte => not byte.is_digit()) else bar.size, bar)
}
