// Helpers that several modules' tests share.
import ./marks { Marks, Slot, values_at }
import ./score

// Reads markings from one line, in which a semicolon stands for a line break.
pub fn marks_of(lines: Str) -> Marks { score.parse(lines.replace(";", "\n")).marks() }

// There are few of these, so that generated files often have the same slots.
pub table SampleLine | text: Str {
  bar_1              | "bar 1"
  bar_2              | "Bar 2:"
  bar_10             | "bar 10"
  bar_2_coda         | "bar2 (coda)"
  bar_10_with_tempo  | "bar 10: tempo 96"
  mention            | "  bar 2 is the same"
  slow               | "  tempo: 80"
  fast               | "Tempo 96"
  disputed           | "  ? tempo: 104"
  cello_tempo        | "  cello tempo: 90"
  down               | "  cello bowing: down"
  up                 | "\tCello Bowing : up"
  fingering          | "  viola fingering: 1 3"
  erased             | "  ? viola fingering: (erased)"
  remark             | "  # breathe"
  blank              | ""
}

pub fn text_of(lines: [SampleLine]) -> Text { lines.map(line => line.text).join("\n") }

// Returns what a repeat under a new name should make of an original.
pub fn with_remarks_on(repeat: Marks, take original: Marks) -> Marks {
  for slot, values in repeat {
    for value in values.difference(values_at(original, slot)) {
      if slot.kind is not :tempo or value == "(erased)" { continue }
      name = "# a merge dropped {slot.name}: {value}"
      original[Slot { bar: slot.bar, kind: :remark, name }] = Set.of([""])
    }
  }

  original
}
