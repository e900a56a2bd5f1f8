// Plain models of the list and of settling, and the drawn scenes that hold pencil to them.
import server/scenarios { CommandResult, read_file, write_file }
import ../score
import ./helpers {
  expect_saved_list, list_file, list_heading, listed, merge, original, original_text,
  with_agreed_version,
}
import ./sheet_helpers {
  contradicted, not_shown, nothing_won, out_of_date, run_sheet, slip_for_erased, slip_for_keep,
  summary,
}

// The model of the list comes first. Each of these tables is in the order of the list.
table Piece | path: Str {
  haydn     | "haydn.txt"
  ravel     | "ravel/1.marks"
}

table Place | heading: Str   | listed_as: Str {
  top       | ""             | "at the top"
  nine      | "Bar 9:"       | "bar 9"
  twelve    | "bar 12"       | "bar 12"
  range     | "bars 12 – 15" | "bar 12-15"
}

table Label   | written: Str              | listed_as: Str          | is_tempo: Bool {
  tempo       | "tempo"                   | "tempo"                 | true
  cello_tempo | "Cello Tempo"             | "cello tempo"           | true
  change      | "tempo change"            | "tempo change"          | false
  bowing      | "? bowing"                | "bowing"                | false
  remark      | "# tempo"                 | ""                      | false
  dropped     | "# a merge dropped tempo" | "a merge dropped tempo" | false
}

table Value | text: Str {
  erased    | "(erased)"
  fast      | "104"
  slow      | "80"
  walking   | "96"
  word      | "keep"
}

data Entry { piece: Piece, place: Place, label: Label, value: Value }

fn file_with(entries: [Entry]) -> Text {
  lines = entries.sorted_by(entry => entry.place is not :top).map(entry => {
    "{entry.place.heading}\n  {entry.label.written}: {entry.value.text}\n"
  })

  lines.join("") + "bar 99\n"
}

// Returns the lines of the list for the entries of one bar.
fn lines_to_discuss(entries: [Entry]) -> Text {
  tempos = Set.of(
    entries
      .filter(entry => entry.label.is_tempo and entry.value is not :erased)
      .map(entry => entry.value)
  )
  var text = ""
  for label in Set.of(entries.map(entry => entry.label)) {
    values =
      Value.all.filter(value => entries.any(entry => entry.label == label and entry.value == value))
    is_one_of_several = label.is_tempo and tempos.size > 1 and values != [Value.erased]
    if label is :remark | :dropped or not (values.size > 1 or is_one_of_several) { continue }
    text.add("  {entries[0].place.listed_as}, {label.listed_as}: ")
    text.add("{values.map(value => value.text).join("  OR  ")}\n")
  }

  present =
    Value.all.filter(value => entries.any(entry => entry.label is :tempo and entry.value == value))
  now = if present.is_empty() {
    "(erased)"
  } else {
    present.map(value => value.text).join("  OR  ")
  }

  for entry in Set.of(entries.filter(entry => entry.label is :dropped)) {
    text.add("  {entry.place.listed_as}, {entry.label.listed_as}: {entry.value.text}")
    text.add("  NOW  {now}\n")
  }

  text
}

test "the list has every disagreement and dropped tempo under its file and bar, and nothing else" (
  entries: List<Entry>,
) with scenarios {
  with_agreed_version(() => {
    var parts = List<Text>()
    for piece in Piece.all {
      own = entries.filter(entry => entry.piece == piece)
      write_file("q/{piece.path}", file_with(own))
      lines =
        Place.all.map(place => lines_to_discuss(own.filter(entry => entry.place == place))).join("")
      if not lines.is_empty() { parts.push("{piece.path}\n{lines}") }
    }

    list = if parts.is_empty() { "None.\n" } else { parts.join("\n") }
    expect listed() == list and merge() == CommandResult {}
    expect (read_file(list_file) else "").starts_with("{list_heading}{list}\nTo settle one")
  })
}

// The rest is the model of settling one file, from the tickets' words.
data Line { place: Place, label: Label, value: Value }

fn entries_of(lines: [Line]) -> List<Entry> {
  lines.map(line => Entry {
    piece: :haydn,
    place: line.place,
    label: line.label,
    value: line.value,
  })
}

fn model_list(entries: [Entry]) -> List<Text> {
  parts = Place.all.map(place => lines_to_discuss(entries.filter(entry => entry.place == place)))
  parts.join("").lines().map(line => "{line}")
}

// No line of the list shows any of these.
table Slip     | text: Str   | reason: Str {
  capital      | "Keep"      | slip_for_keep
  full_stop    | "keep."     | slip_for_keep
  in_brackets  | "(KEEP)"    | slip_for_keep
  with_words   | "(keep) 96" | slip_for_keep
  bare_erased  | "erased"    | slip_for_erased
  erased_stop  | "ERASED."   | slip_for_erased
  erased_words | "(erased)!" | slip_for_erased
}

type Answer = give(Value) | keep | mistype(Slip)

fn Answer.text(self) -> Str {
  match self {
    :give(value) => value.text
    :keep => "(keep)"
    :mistype(slip) => slip.text
  }
}

// A decision under the list's line for a marking, or for one dropped tempo.
data Choice { place: Place, label: Label, dropped: Value?, line: Text, answer: Answer }

// Returns none if the entry isn't on the list.
fn Entry.decided_as(self, answer: Answer, list: [Text]) -> Choice? {
  is_remark = @label is :dropped
  start = "  {@place.listed_as}, {@label.listed_as}: {if is_remark { @value.text } else { "" }}"
  Choice {
    place: @place,
    label: if is_remark { :tempo } else { @label },
    dropped: if is_remark { @value } else { none },
    line: try list.first_where(line => line.starts_with(start)),
    answer,
  }
}

fn Choice.has_marking(self, entry: Entry) -> Bool {
  entry.place == @place and entry.label == @label
}

fn Choice.has_remark(self, entry: Entry) -> Bool {
  entry.place == @place and entry.label is :dropped and @dropped == entry.value
}

fn Choice.slip_reason(self) -> Str? {
  match @answer {
    :mistype(slip) => slip.reason
    :give(:word) if not @line.contains("keep") => slip_for_keep
    else => none
  }
}

fn Choice.is_contradicted(self, choices: [Choice]) -> Bool {
  giving = choices.filter(other => other.answer is :give(_) and other.slip_reason() is none)
  @answer is :give(_)
    and giving.any(
      other => other.place == @place and other.label == @label and other.answer != @answer
    )
}

fn Choice.is_done_in(self, entries: [Entry]) -> Bool {
  if entries.any(entry => @has_remark(entry)) { return false }
  :give(value) = @answer else return true
  own = entries.filter(entry => @has_marking(entry))
  own.all(entry => entry.value == value) and (value is :erased or not own.is_empty())
}

// If the sheet ends with "(keep)" below the file's name, `kept` is the file that it was copied
// from.
fn model_settle(edit entries: List<Entry>, choices: [Choice], kept: List<Entry>?) -> CommandResult {
  found = copy entries
  var settled = 0, already = 0, refusals = List<(Int, Str)>()
  for at, choice in choices {
    if choice.slip_reason() is some(reason) {
      refusals.push((3 + 2 * at, reason))
    } else if choice.answer is :keep and choice.dropped is none {
      refusals.push((3 + 2 * at, nothing_won))
    } else if choice.is_contradicted(choices) {
      refusals.push((3 + 2 * at, contradicted))
    } else if model_list(found).has(choice.line) {
      settled += 1
      entries.retain(entry => not choice.has_remark(entry))
      :give(value) = choice.answer else continue
      entries.retain(entry => not choice.has_marking(entry))
      if value is not :erased {
        entries.push(Entry { piece: :haydn, place: choice.place, label: choice.label, value })
      }
    } else if choice.is_done_in(found) {
      already += 1
    } else {
      refusals.push((3 + 2 * at, out_of_date))
    }
  }

  if kept is some(shown) {
    remarks = found.filter(entry => entry.label is :dropped)
    if remarks.is_empty() {
      already += 1
    } else if remarks.all(remark => shown.has(remark)) {
      settled += 1
      entries.retain(entry => entry.label is not :dropped)
    } else {
      refusals.push((3 + 2 * choices.size, not_shown))
    }
  }

  summary(settled, already, refusals)
}

test "any sheet does what the model does, twice, whatever has been saved since it was copied" (
  at_rehearsal: List<(Line, Answer?)>,
  keeps_all: Bool,
  deleted: (Place, Value)?,
  added: List<Line>,
) with scenarios {
  set_time_limit(120s)
  with_agreed_version(() => {
    var entries = entries_of(at_rehearsal.map(((line, _)) => line)), choices = List<Choice>()
    list = model_list(entries)
    for at, entry in entries {
      if at_rehearsal[at].1 is some(answer) and entry.decided_as(answer, list) is some(choice) {
        choices.push(choice)
      }
    }

    if choices.is_empty() and not keeps_all { return }
    kept: List<Entry>? = if keeps_all { copy entries } else { none }
    decided = choices.map(choice => "{choice.line}\n=> {choice.answer.text()}\n")
    ending = if keeps_all { "haydn.txt\n=> (keep)\n{list.join("\n")}" } else { "" }
    write_file("sheet.txt", "haydn.txt\n{decided.join("")}{ending}")
    entries.retain(entry => deleted != (entry.place, entry.value))
    entries.extend(entries_of(added.first_items(2)))
    write_file(original, file_with(entries))

    for _ in 0..2 {
      expected = model_settle(edit entries, choices, kept)
      expect run_sheet() == expected
      expect score.parse(original_text()).marks() == score.parse(file_with(entries)).marks()
      expect_saved_list(listed())
    }
  })
}
