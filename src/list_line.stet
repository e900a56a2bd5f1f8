// Taking apart a line of the list as it comes back on a sheet.
//
//     bar 1, tempo: 104  OR  96
//     bar 2, a merge dropped tempo: 80  NOW  96
//
// It may be from an old list, on which a dropped tempo had no "NOW".
import ./discussion
import ./heading
import ./marks { Slot }
import ./merge { is_tempo_remark }
import ./score

// No name or value has two spaces in a row, so a separator that's as printed can be trusted. An
// editor may have squeezed its spaces, but then it looks like a word of a value. So each reader
// here only goes by squeezed separators if the printed ones that it needs are missing.
table Spacing | now: Str  | rival: Str {
  printed     | "  NOW  " | "  OR  "
  squeezed    | " NOW "   | " OR "
}

// Returns what comes before the first "NOW" with this spacing, if there is one.
fn Spacing.before_now(self, text: Str) -> Str? {
  (start, some(_)) = text.cut_text(@now) else return none
  start
}

// Returns what a dropped tempo's line says before its "NOW".
pub fn without_now(line: Str) -> Text {
  claim line == result or line.starts_with("{result}  NOW  ") or line.starts_with("{result} NOW ")

  Spacing.printed.before_now(line) else Spacing.squeezed.before_now(line) else line
}

// Returns the slots that a line may stand for. There can be two, since a marking may have any name.
// The remark is last.
pub fn slots_named_by(line: Str) -> List<Slot> {
  (place, some(rest)) = line.cut_text(", ") else return []
  bar = bar_at(place) else return []
  start = Spacing.printed.before_now(rest)
  words = score.single_spaced(start else rest)

  // After an "OR", "NOW" is a value.
  has_now = start is some(before) and not before.ends_with(Spacing.printed.rival.trim_end())
  var slots = List<Slot>()
  if not has_now and score.marking_in(bar, words) is some(marking) { slots.push(marking) }

  remark = Slot { bar, kind: :remark, name: "# {if has_now { words } else { without_now(words) }}" }
  if is_tempo_remark(remark) { slots.push(remark) }
  slots
}

fn bar_at(place: Str) -> Text? {
  if place == discussion.top { "" } else { heading.parse(place, is_indented: true)?.bar }
}

// Returns true if a line has this as a present value or as its dropped tempo.
pub fn shows_value(line: Str, value: Str) -> Bool {
  values = (line.cut(':').1 else return false).trim()
  spacing: Spacing = if values.contains("  ") { :printed } else { :squeezed }
  values.replace(spacing.now, spacing.rival).split_text(spacing.rival).has(value)
}
