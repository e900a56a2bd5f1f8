import ./discussion
import ./marks { Kind, Marks, Slot }
import ./merge
import ./score

fn parts(words: Str) -> (Text, Text)? {
  found = try parse(words, is_indented: false)
  (found.bar, found.rest)
}

test parts {
  "bar 40(coda)"          => ("40", "(coda)")
  "bar 12...: tempo 96"   => ("12", "tempo 96")
  "Bar 12Bis"             => ("12bis", "")
  "bar 12.3"              => ("12.3", "")
  "bar 12. 3 times"       => ("12", "3 times")
  "bar 00"                => ("0", "")
  "bars 09a – 010b, trio" => ("9a-10b", "trio")
  "bar 12 - coda"         => ("12", "- coda")
  "bar 12 - 2nd time"     => ("12", "- 2nd time")
  "bar 3 is hard"         => ("3", "is hard")
  "bars"                  => none
  "barre 3"               => none
  "m. 12"                 => none
}

test "an indented line is a heading only if nothing follows its punctuation" {
  words = each("bar 12", "bar12.", "bar 12,", "bar 12 :", "bars 12 – 15:")
  expect parse(words, is_indented: true) is not none
  expect parse("{words} coda", is_indented: true) is none
}

// The test below draws the music first and then writes it out, so it knows which bar each line
// belongs to without asking the reader.
table Bar  | first: Str | last: Str? | listed_as: Str {
  opening  | "1"        | none       | "1"
  plain    | "12"       | none       | "12"
  lettered | "12a"      | none       | "12a"
  range    | "12"       | "15"       | "12-15"
  padded   | "040"      | none       | "40"
}

table Word      | text: Str {
  plain         | "bar "
  plural        | "bars "
  joined        | "bar"
  joined_plural | "Bars"
  wide          | "BAR\u{a0} "
}

table Dash       | text: Str {
  hyphen         | "-"
  spaced_hyphen  | " - "
  lopsided       | " -"
  en_dash        | "–"
  spaced_en_dash | " – "
}

table Punctuation | text: Str {
  nothing         | ""
  period          | "."
  comma           | ","
  colon           | ":"
  spaced_colon    | " :"
}

table Pencil | text: Str            | kind: Kind | label: Str           | value: Str {
  coda       | "(coda)"             | :remark    | "(coda)"             | ""
  letter     | "letter A"           | :remark    | "letter A"           | ""
  repeat     | "2nd time"           | :remark    | "2nd time"           | ""
  mention    | "bar 12 is the same" | :remark    | "bar 12 is the same" | ""
  slow       | "tempo 96"           | :tempo     | "tempo"              | "96"
  fast       | "tempo: 104"         | :tempo     | "tempo"              | "104"
  up         | "viola bowing: up"   | :marking   | "viola bowing"       | "up"
}

data Passage {
  bar: Bar,
  word: Word,
  dash: Dash,
  punctuation: Punctuation,
  in_heading: Pencil?,
  below: List<Pencil>,
}

fn Passage.heading(self) -> Text {
  range = if @bar.last is some(last) { "{@dash.text}{last}" } else { "" }
  rest = if @in_heading is some(line) { " {line.text}" } else { "" }
  "{@word.text}{@bar.first}{range}{@punctuation.text}{rest}"
}

fn written(passages: [Passage]) -> score.Score {
  var text = ""
  for passage in passages {
    text.add("{passage.heading()}\n")
    for line in passage.below { text.add("  {line.text}\n") }
  }

  score.parse(text)
}

fn meant(passages: [Passage]) -> Marks {
  var all: Marks = Map()
  for passage in passages {
    var lines = copy passage.below
    if passage.in_heading is some(line) { lines.push(line) }
    for line in lines {
      slot = Slot { bar: passage.bar.listed_as, kind: line.kind, name: line.label }
      all.get_or_insert(slot, Set()).add(line.value)
    }
  }

  all
}

test "whatever two players add is merged and listed under the bar where they wrote it" (
  agreed: List<Passage>,
  ours: List<Passage>,
  theirs: List<Passage>,
) {
  (original, conflict_copy) = (written(agreed + ours), written(agreed + theirs))
  start = merge.Start { marks: written(agreed).marks() }
  text =
    original.rewritten(merge.merge(start, original.marks(), conflict_copy.marks()), conflict_copy)

  (found, expected) = (score.parse(text).marks(), meant(agreed + ours + theirs))
  expect found == expected

  list = discussion.describe("a.txt", found, has_bars: true)
  for bar in Bar.all {
    tempos = marks.values_at(expected, Slot { bar: bar.listed_as, kind: :tempo, name: "tempo" })
    expect list.contains("bar {bar.listed_as}, tempo: 104  OR  96\n") == (tempos.size == 2)
  }
}
