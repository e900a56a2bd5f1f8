import ./merge
import ./samples { SampleLine, marks_of, text_of }

fn values_in(text: Str, bar: Str, kind: Kind, name: Str) -> List<Text> {
  values_at(parse(text).marks(), Slot { bar, kind, name }).keys()
}

test "a marking belongs to the bar above it" {
  text = "Haydn\n\nbar 1\n  tempo: 96\n  cello bowing: down\nbar 2\n  cello bowing: up\n"
  expect values_in(text, "", :remark, "Haydn") == [""]
  expect values_in(text, "1", :tempo, "tempo") == ["96"]
  expect values_in(text, "1", :marking, "cello bowing") == ["down"]
  expect values_in(text, "2", :marking, "cello bowing") == ["up"]
  expect parse(text).marks().size == 4
}

test "spacing, line endings and the case of a name don't matter" {
  untidy = "\u{feff}Bar  012:\r\n\tCello   Bowing :down,  up \r\n\r\n"
  expect parse(untidy).marks() == parse("bar 12\ncello bowing: down, up").marks()
}

test "a tempo is recognized however it's written" {
  line = each("tempo: 96", "Tempo 96", "tempo = 96", "tempo=96", "TEMPO : 96", "? tempo: 96")
  expect values_in("bar 1\n{line}", "1", :tempo, "tempo") == ["96"]
}

test "an instrument's tempo is a tempo, and a tempo change isn't" {
  text = "bar 1\ncello tempo: 90\ntempo change: rit."
  expect values_in(text, "1", :tempo, "cello tempo") == ["90"]
  expect values_in(text, "1", :marking, "tempo change") == ["rit."]
}

test "any other line is a remark" {
  line = each(
    "# tempo: 96",
    "bar lines are faint",
    "  bar 3 is hard",
    "m. 12",
    "viola:",
    ": up",
    "tempo",
  )
  expect values_in("bar 1\n{line}", "1", :remark, line.trim()) == [""]
}

test "any kind of space is an indent, and a byte order mark isn't" {
  indent = each(" ", "\t", "\u{a0}", "\u{feff} ")
  expect values_in("bar 1\n{indent}bar 2 too", "1", :remark, "bar 2 too") == [""]
  expect values_in("bar 1\n\u{feff}bar 2 too", "2", :remark, "too") == [""]
}

test "a bar that's written twice is one bar" {
  expect values_in("bar 1\ntempo: 96\nbar 2\nbar 1\ntempo: 104", "1", :tempo, "tempo")
    == ["96", "104"]
}

test "a marking is settled if it has one value, and still has its question mark" {
  text = "bar 1\n  ? a: 1\n  ? b: 1\n  ? b: 2\n  c: 1\n  ? d: 1\n  d: 2"
  expect parse(text).settled_slots().keys() == marks_of("bar 1; a: 1").keys()
}

test "only a question mark that begins its line, as a merge writes it, shows a settlement" {
  (text, count) = each(
    ("bar 1\n\t? a: 1", 1),
    ("bar 1\n  ? why", 1),
    ("bar 1\n  ? ", 1),
    ("bar 1: ? a: 1", 0),
    ("bar 1\n  ?\ta: 1", 0),
    ("bar 1\n\u{a0}? a: 1", 0),
  )
  expect parse(text).settled_slots().size == count
}

test "bars are sorted by number" {
  bars: List<Text> = ["12a", "100", "", "12", "9", "12-15"]
  expect bars.sorted_by(bar => bar_order(bar)) == ["", "9", "12", "12-15", "12a", "100"]
}

test "any text can be read" (text: Text) { _ = parse(text).marks() }

fn rewrite(text: Str, wanted: Str) -> Text {
  parse(text).rewritten(marks_of(wanted), parse(wanted.replace("; ", "\n")))
}

test "a rewrite leaves the other lines as they were" {
  expect rewrite(
    "Haydn\n\nBar 1:\n\tTempo  80\n\tCello Bowing: down\n\tviola bowing: up\n\nbar 9\n\t# calm\n",
    "Haydn; bar 1; tempo: 80; cello bowing: up; Viola Fingering: 2; bar 9; # calm",
  ) == "Haydn\n\nBar 1:\n\tTempo  80\n  Cello Bowing: up\n  Viola Fingering: 2\n\nbar 9\n\t# calm\n"
}

test "new bars go in order" {
  expect rewrite(
    "bar 2\n  # b\n\nbar 10\n  # d",
    "bar 11; # e; bar 9; # c; bar 1; # a; bar 2; # b; bar 10; # d",
  ) == "bar 1\n  # a\nbar 2\n  # b\n\nbar 9\n  # c\n\nbar 10\n  # d\nbar 11\n  # e\n"
}

test "each side of a disagreement has a question mark" {
  expect rewrite("bar 1\n  tempo: 96\n", "bar 1; tempo: 96; tempo: 80")
    == "bar 1\n  ? tempo: 80\n  ? tempo: 96\n"
}

test "so has each of a bar's tempos, once they disagree under different names" {
  expect rewrite(
    "bar 1: Tempo 96\nbar 2\n  tempo 80\n",
    "bar 1; tempo: 96; cello tempo: 80; bar 2; tempo: 80; cello tempo: 80",
  ) == "bar 1\n  ? Tempo: 96\n  ? cello tempo: 80\nbar 2\n  tempo 80\n  cello tempo: 80\n"
}

test "a heading gives up its marking only if that changes" {
  text = "Bar 1: tempo 80\n  # a\nBar 2 (coda)\n  # b\n"
  expect rewrite(text, "bar 1; tempo: 96; # a; bar 2; (coda)")
    == "Bar 1\n  tempo: 96\n  # a\nBar 2 (coda)\n"
  expect rewrite(text, "bar 1; tempo: 80; bar 2; # b") == "Bar 1: tempo 80\nBar 2\n  # b\n"
}

test "a new bar's heading is copied as written, and its marking isn't repeated" {
  expect rewrite("", "Bar  9: Tempo 96; bars 2 – 3.; # a")
    == "bars 2 – 3.\n  # a\nBar  9: Tempo 96\n"
  expect rewrite("", "bar 9: tempo 96; tempo: 80") == "bar 9: tempo 96\n  ? tempo: 80\n"
}

test "a new bar's heading doesn't bring back what was erased" {
  other = parse("Bar 40 (coda)\n  # a\n")
  expect parse("").rewritten(marks_of("bar 40; # a"), other) == "Bar 40\n  # a\n"
}

test "a remark that's only the name of a bar is written in a heading" {
  expect rewrite("bar 12\n  # a\n", "bar 12, bar 13; # a; # b")
    == "bar 12\n  # a\nbar 12, bar 13\n  # b\n"
}

test "a marking that's named after a bar can be written above the first one" {
  check_merge_can_be_written("", "", each("  bar 1: a", "? bar 1: a", "? bar 1: .", "  bar 1: :"))
}

test "a file from Windows stays one" {
  expect rewrite("\u{feff}bar 1\r\n", "bar 1; # a") == "\u{feff}bar 1\r\n  # a\r\n"
}

fn check_merge_can_be_written(start: Str, ours: Str, theirs: Str) {
  from = merge.Start { marks: parse(start).marks() }
  wanted = merge.merge(from, parse(ours).marks(), parse(theirs).marks())
  expect parse(parse(ours).rewritten(wanted, parse(theirs))).marks() == wanted
}

test "any merge of likely files can be written" (
  start: List<SampleLine>,
  ours: List<SampleLine>,
  theirs: List<SampleLine>,
) {
  check_merge_can_be_written(text_of(start), text_of(ours), text_of(theirs))
}

// These are the pieces that the reader treats specially.
table Piece       | text: Str {
  line_feed       | "\n"
  carriage_return | "\r"
  space           | " "
  wide_space      | "\u{a0}"
  order_mark      | "\u{feff}"
  colon           | ":"
  period          | "."
  hyphen          | "-"
  equals          | "="
  question        | "? "
  hash            | "#"
  bar             | "bar "
  whole_heading   | "bar2 "
  tempo           | "tempo"
  one             | "1"
  letter          | "a"
}

fn joined(pieces: [Piece]) -> Text { pieces.map(piece => piece.text).join("") }

test "any merge of odd files can be written" (
  start: List<Piece>,
  ours: List<Piece>,
  theirs: List<Piece>,
) {
  check_merge_can_be_written(joined(start), joined(ours), joined(theirs))
}

test "any short line can be added to a file, or dropped from it" {
  ending = each("", "a", ":a", "1:a")
  for first in Piece.all {
    for second in Piece.all {
      for third in Piece.all {
        line = joined([first, second, third]) + ending
        check_merge_can_be_written("", "", line)
        check_merge_can_be_written("", "", "\n{line}")
        check_merge_can_be_written(line, line, "")
      }
    }
  }
}

test "stray byte order marks and other kinds of space are ignored" {
  check_merge_can_be_written("", "", "? \u{a0}#:? ")
  expect parse("\u{feff}\u{feff}\u{feff}\n\u{feff}bar 1\n# a").marks() == marks_of("bar 1; # a")
  check_merge_can_be_written("", "\u{feff}\u{feff}\u{feff}", "")
}

// Settles the markings of `decided` as it has them, and removes those of `erased`.
fn settle(text: Str, decided: Str, erased: Str = "") -> Text {
  var changes = marks_of(decided)
  for slot, _ in marks_of(erased) { changes[slot] = Set() }
  parse(text).settled(changes)
}

test "a settled line keeps its place and its spelling, and loses its sign" {
  expect settle("Bar 1:\r\n\t? Tempo: 104\r\n\t# a\r\n\t? tempo: 96\r\n\r\n", "bar 1; tempo: 96")
    == "Bar 1:\r\n  Tempo: 96\r\n\t# a\r\n\r\n"
}

test "a settled line loses its sign however that's spaced" {
  line = each("  ?\ta: 1", "\u{a0}? a: 1")
  expect settle("bar 1\n{line}\n", "bar 1; a: 1") == "bar 1\n  a: 1\n"
}

test "a decided tempo has a sign just while its bar's tempos differ, even if it's unchanged" {
  text = "bar 1\n  ? cello tempo: 60\n  ? tempo: 72\n"
  expect settle(text, "bar 1; tempo: 72") == text
  expect settle(text, "bar 1; tempo: 72", "bar 1; cello tempo: 60") == "bar 1\n  tempo: 72\n"
  expect settle("bar 1: ? tempo 72\n", "bar 1; tempo: 72") == "bar 1\n  tempo: 72\n"
  expect settle(text.replace("? ", ""), "bar 1; tempo: 72") == text.replace("? cello", "cello")
}

test "a tempo that wasn't decided keeps its sign, or gains one, as in a merge" {
  expect settle("bar 1\n  ? cello tempo: 60\n  ? tempo: 72\n", "bar 1; tempo: 60")
    == "bar 1\n  ? cello tempo: 60\n  tempo: 60\n"
  expect settle("bar 1\n  tempo: 72\n", "bar 1; cello tempo: 60")
    == "bar 1\n  ? tempo: 72\n  ? cello tempo: 60\n"
}

test "a line that's already as decided stays as it's written" {
  text = each("bar 1: Tempo 96\n", "bar 1\n\tTempo = 96\n")
  expect settle("{text}  # a\n", "bar 1; tempo: 96", "bar 1; # a") == text
}

test "a settlement leaves a bar its heading, and never leaves a file empty" {
  expect settle("bar 1: tempo 96\n  tempo: 80\n", "", "bar 1; tempo: 80") == "bar 1\n"
  expect settle("# a\n", "", "# a") == "\n"
}

table Name    | text: Str {
  link        | "https"
  time        | "listen at 3"
  tempo       | "tempo"
  cello_tempo | "cello tempo"
}

type Number = Int where 45 <= it <= 47

data Written { name: Name, value: Number, has_space: Bool }

fn Written.text(self) -> Text { "{@name.text}:{if @has_space { " " } else { "" }}{@value}" }

fn bar_with(lines: [Written]) -> Score {
  parse("bar 1\n" + lines.map(line => "  {line.text()}\n").join(""))
}

// Each line has to be spaced as one of the given lines with its value is, or else with its name.
fn expect_spacing_from(given: [Str], text: Str) {
  for line in marking_lines(text) {
    name = line.cut(':').0
    named = given.filter(other => other.cut(':').0 == name)
    alike = named.filter(other => other.replace(": ", ":") == line.replace(": ", ":"))
    models = if alike.is_empty() { named } else { alike }
    expect models.any(other => other.contains(": ") == line.contains(": "))
  }
}

fn marking_lines(text: Str) -> List<Str> {
  text.lines()[1..]
    .map(line => line.trim().trim_prefix("? "))
    .filter(line => not line.starts_with("#"))
}

test "neither a merge nor a decision changes whether a space follows a player's colon" (
  start: List<Written>,
  ours: List<Written>,
  theirs: List<Written>,
  decided: Number,
) {
  (mine, other) = (bar_with(ours), bar_with(theirs))
  wanted = merge.merge(merge.Start { marks: bar_with(start).marks() }, mine.marks(), other.marks())
  merged = mine.rewritten(wanted, other)
  expect_spacing_from(marking_lines(mine.text()) + marking_lines(other.text()), merged)

  for slot, _ in wanted {
    if slot.kind is :remark { continue }
    expect_spacing_from(marking_lines(merged), settle(merged, "bar 1; {slot.name}: {decided}"))
  }
}
