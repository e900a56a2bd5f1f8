import ./samples { marks_of }
import ./score

// Reads "bar 1, tempo: 80  OR  96 => 80".
fn decision_of(text: Str) -> Decision {
  (line, some(value)) = text.cut_text(" =>") else panic("a decision has an arrow")
  Decision { line_number: 1, file: "a.txt", list_line: line, answer: Answer.of(value.trim(), line) }
}

fn judged(lines: Str, decisions: [Str]) -> List<Text> {
  verdicts_in(settle(marks_of(lines), lines.contains("bar "), decisions.map(decision_of), []))
}

fn verdicts_in(found: Settlement) -> List<Text> {
  found.verdicts.map(verdict => match verdict {
    :accepted(_) | :all_kept => "settled"
    :already_settled => "already"
    :refused(refusal) => "{refusal.name}"
  })
}

test "a decision is accepted only under today's very line" {
  (line, verdict) = each(
    ("bar 1, tempo: 104  OR  96", "settled"),
    ("bar 1, tempo: 104 OR 96", "out_of_date"),
    ("bar 1, tempo: 96  OR  104", "out_of_date"),
    ("bar 01, Tempo: 104  OR  96", "out_of_date"),
    ("bar 1, tempo: 104", "out_of_date"),
    ("bar 1, bowing: up", "out_of_date"),
    ("bar 1, breathe", "no_list_line"),
    ("Ann, tempo: 96", "no_list_line"),
  )
  value = each("100", "(erased)")
  expect judged("bar 1; tempo 96; tempo 104; bowing: up; breathe", ["{line} => {value}"])
    == [verdict]
}

test "an old line is already settled only if the marking is just as decided" {
  (lines, value, verdict) = each(
    ("tempo 100", "100", "already"),
    ("? tempo: 100", "100", "already"),
    ("tempo 100; cello tempo: 60", "100", "already"),
    ("", "(erased)", "already"),
    ("? tempo: (erased)", "(erased)", "already"),
    ("tempo 100; tempo 96", "100", "out_of_date"),
    ("tempo 96", "100", "out_of_date"),
    ("", "100", "out_of_date"),
    ("", "", "no_value"),
  )
  expect judged("bar 1; {lines}", ["bar 1, tempo: 104  OR  96 => {value}"]) == [verdict]
}

test "a dropped tempo isn't already settled until its remark is gone" {
  ending = each("  NOW  90", " NOW 96", "\tNOW\t96", " NOW 90  OR  96", "")
  decision = "bar 1, a merge dropped tempo: 80{ending} => 96"
  expect judged("bar 1; tempo 96; # a merge dropped tempo: 80", [decision]) == ["out_of_date"]
  expect judged("bar 1; tempo 96; # a merge dropped tempo: 88", [decision]) == ["already"]
}

test "two values for a marking are both refused, even if a line is old, and none isn't a value" {
  (today, before) = ("bar 1, a: 1  OR  2", "bar 1, a: 1  OR  3")
  expect judged(each("bar 1; a: 1; a: 2", "bar 1; a: 1"), ["{today} => 1", "{before} => 3"])
    == ["contradicted", "contradicted"]
  expect judged("bar 1; a: 1; a: 2", ["{today} => 1", "{today} =>", "{today} => 1"])
    == ["settled", "no_value", "settled"]
}

test "a file with no bars only has its dropped tempos decided" {
  expect judged("a: 1; a: 2; tempo 96; # a merge dropped tempo: 80", [
    "at the top, a: 1  OR  2 => 1",
    "at the top, b: 1  OR  2 => (erased)",
    "at the top, a merge dropped tempo: 80  NOW  96 => 80",
  ]) == ["no_file", "no_file", "settled"]
}

test "a remark that names no marking can't be given a value" {
  line = "bar 1, a merge dropped it  NOW  (erased)"
  expect judged("bar 1; it; # a merge dropped it", ["{line} => 80", "{line} => (erased)"])
    == ["no_marking", "settled"]
  expect judged("bar 1; it; # a merge dropped it", ["{line} => (keep)"]) == ["settled"]
}

test "(keep) under a dropped tempo needs today's line, unless the remark is gone" {
  (lines, verdict) = each(
    ("tempo 96; # a merge dropped tempo: 80", "settled"),
    ("tempo 90; # a merge dropped tempo: 80", "out_of_date"),
    ("tempo 96; # a merge dropped tempo: 88", "already"),
    ("tempo 90; tempo 104", "already"),
    ("", "already"),
  )
  expect judged("bar 1; {lines}", ["bar 1, a merge dropped tempo: 80  NOW  96 => (keep)"])
    == [verdict]
}

test "(keep) is refused under a disagreement, whatever has become of it" {
  lines = each("tempo 104; tempo 96", "tempo 96", "tempo: (keep)", "")
  expect judged("bar 1; {lines}", ["bar 1, tempo: 104  OR  96 => (keep)"]) == ["nothing_won"]
}

test "(keep) clashes with no other decision" {
  lines = "bar 1; tempo 96; tempo 104; # a merge dropped tempo: 80"
  (open, dropped) =
    ("bar 1, tempo: 104  OR  96", "bar 1, a merge dropped tempo: 80  NOW  104  OR  96")
  expect judged(lines, ["{open} => (keep)", "{open} => 96", "{dropped} => (keep)"])
    == ["nothing_won", "settled", "settled"]
  expect judged(lines, ["{open} => 96", "{dropped} => 80", "{dropped} => (keep)"])
    == ["contradicted", "contradicted", "settled"]
}

test "a word that's nearly (keep) is a value only if its own line shows just that" {
  (line, value, verdict) = each(
    ("mute: keep  OR  off", "keep", "already"),
    ("mute: off  OR  keep", "keep", "already"),
    ("mute: keep OR off", "keep", "already"),
    ("mute: keep  OR  off", "Keep", "slip_for_keep"),
    ("mute: keep it on  OR  off", "keep", "slip_for_keep"),
    ("mute: keep OR not  OR  off", "keep", "slip_for_keep"),
    ("mute: a: keep  OR  off", "keep", "slip_for_keep"),
    ("keep: off  OR  on", "keep", "slip_for_keep"),
    ("mute: (erased)  OR  off", "erased", "slip_for_erased"),
    ("mute: (keep) on  OR  off", "(keep) on", "out_of_date"),
    ("mute: off  OR  on", "keep..", "out_of_date"),
    ("mute: off  OR  on", "keeper", "out_of_date"),
    ("a merge dropped tempo: keep  NOW  96", "keep", "out_of_date"),
    ("a merge dropped tempo: 80  NOW  Erased.", "Erased.", "out_of_date"),
    ("a merge dropped tempo: 80 NOW keep", "keep", "out_of_date"),
    ("a merge dropped tempo: 80 NOW keep  OR  96", "keep", "slip_for_keep"),
  )
  expect judged("bar 1; mute: keep", ["bar 1, {line} => {value}"]) == [verdict]
}

test "a slip clashes with no other decision" {
  line = "bar 2, a merge dropped tempo: 80  NOW  96"
  expect judged("bar 2; tempo 96; # a merge dropped tempo: 80", ["{line} => keep", "{line} => 80"])
    == ["slip_for_keep", "settled"]
}

const keep_all = Decision {
  line_number: 1,
  file: "a.txt",
  list_line: none,
  is_below_name: true,
  answer: :keep,
}

test "(keep) for a whole file needs each remark on the sheet, whatever comes after NOW" {
  (line, verdict) = each(
    ("bar 1, a merge dropped tempo: 80  NOW  96", "settled"),
    ("bar 1, a merge dropped tempo: 80  NOW  90  OR  96", "settled"),
    ("bar 1, a merge dropped tempo: 80 NOW 96", "settled"),
    ("bar 1, a merge dropped tempo: 80 NOW 90  OR  96", "settled"),
    ("bar 1, a merge dropped tempo: 80", "settled"),
    ("bar 1, a merge dropped tempo: 80 NOW 90  NOW  96", "not_shown"),
    ("bar 1, a merge dropped tempo: 80\tNOW\t96", "not_shown"),
    ("bar 1, a merge dropped tempo: 800  NOW  96", "not_shown"),
    ("bar 1, a merge dropped tempo: 8  NOW  96", "not_shown"),
    ("bar 1, a merge dropped cello tempo: 80  NOW  96", "not_shown"),
    ("bar 11, a merge dropped tempo: 80  NOW  96", "not_shown"),
    ("bar 1, tempo: 80  OR  96", "not_shown"),
  )
  all = marks_of("bar 1; tempo 96; # a merge dropped tempo: 80; bar 2; # a merge dropped it")
  found =
    settle(all, true, [keep_all, keep_all], [line, "bar 2, a merge dropped it  NOW  (erased)"])
  expect verdicts_in(found) == [verdict, verdict]
  expect with_changes(all, found.changes)
    == if verdict == "settled" { marks_of("bar 1; tempo 96") } else { all }
}

test "a value may be one of the list's own words" {
  lines = "bar 2-3; Tempo: 1; Tempo: 2; Tempo NOW; Tempo OR; # a merge dropped tempo: OR"
  line = each("tempo: ", "a merge dropped tempo: OR  NOW  ")
  expect judged(lines, ["bar 2-3, {line}1  OR  2  OR  NOW  OR  OR => NOW"]) == ["settled"]
}

// These are the pieces that a score, the list or a sheet treats specially.
table Piece | text: Str {
  new_line  | "\n  "
  heading   | "\nbar 2-3 "
  bar       | "bar 1"
  space     | " "
  comma     | ", "
  colon     | ":"
  question  | "? "
  dropped   | "a merge dropped "
  remark    | "\n  # a merge dropped "
  tempo     | "Tempo"
  value     | ": 80"
  now       | "  NOW  "
  rival     | "  OR  "
  arrow     | "=>"
  erased    | "(erased)"
  control   | "\u{200f}"
}

test "however odd a listed line is, it can be settled, and settling it again changes nothing" (
  names: List<List<Piece>>,
  value_pieces: List<Piece>,
) {
  lines = names.map(name => name.map(piece => piece.text).join(""))
  before = score.parse(lines.map(line => "  {line}: 1\n  {line}: 2\n").join("") + "bar 9")
  words = value_pieces.map(piece => piece.text).join("").replace("\n", "")
  is_slip = words.trim().starts_with(erased)
  value = if is_slip { "{words} unlisted" } else { "{words}{erased}" }
  list = discussion.describe("a.txt", before.marks(), has_bars: true).lines()
  decisions = sheet.parse(
    list
      .filter(line => line != "a.txt")
      .map(line => "{replace_control_chars(line)}\n=> {value}\n")
      .join("")
  ).decisions

  first = settle(before.marks(), true, decisions, [])
  expect first.verdicts.all(verdict => {
    if is_slip {
      verdict is :refused(:slip_for_erased)
    } else {
      verdict is :accepted(_) | :refused(:no_marking)
    }
  })

  after = score.parse(before.settled(first.changes)).marks()
  expect with_changes(after, settle(after, true, decisions, []).changes) == after
}

test "however odd the remarks are, (keep) below the name deletes them, and touches no other line" (
  names: List<List<Piece>>,
) {
  lines = names.map(name => name.map(piece => piece.text).join(""))
  text = lines.map(line => "  {line}: 1\n  # a merge dropped {line}\n").join("") + "bar 9\n"
  before = score.parse(text)
  list = discussion.describe("a.txt", before.marks(), has_bars: true)
  printed = list.lines().map(line => "{replace_control_chars(line)}\n").join("")
  written = sheet.parse("{printed}a.txt\n=> (keep)")

  found = settle(before.marks(), true, written.decisions, written.shown.get("a.txt") else [])
  kept =
    text.lines().filter(line => not score.single_spaced(line).starts_with("# a merge dropped "))
  expect before.settled(found.changes).lines() == kept
}
