// Drawn edits and conflicts, for the scenes to share. They're played through the files themselves,
// so unlike the model in quartet.tests they have the question marks that a merge writes and a
// settlement leaves.
import server/scenarios { write_file }
import ./helpers { listed, merge_everything, original, original_text }

pub table Marking | bar: Int | label: Str {
  tempo           | 1        | "tempo"
  bowing          | 1        | "cello bowing"
  fingering       | 2        | "viola fingering"
}

pub type Edit =
  | write(Marking)  // a value that was never used before
  | reuse(Marking)
  | erase(Marking)
  | settle(keeps_first: Bool)

pub type Saves = List<Edit> where 1 <= it.size <= 3

// The original is saved, and perhaps another player's save loses to it.
pub data Turn { ours: Edit, theirs: Edit? }

pub type Season = List<Turn> where 1 <= it.size <= 8

fn Marking.is_on(self, line: Str) -> Bool {
  line.trim_start().trim_prefix("? ").starts_with("{@label}:")
}

fn Marking.erased_from(self, text: Str) -> Text {
  text.lines().filter(line => not @is_on(line)).map(line => "{line}\n").join("")
}

pub fn Marking.written_in(self, text: Str, value: Str) -> Text {
  "{@erased_from(text)}bar {@bar}\n  {@label}: {value}\n"
}

pub fn Marking.has_value(self, value: Str) -> Bool {
  original_text().lines().any(line => @is_on(line) and line.ends_with(": {value}"))
}

fn with_losers_deleted(text: Str, keeps_first: Bool) -> Text {
  var lines = text.lines()
  for marking in Marking.all {
    sides = text.lines().filter(line => marking.is_on(line))
    winner = (if keeps_first { sides.first() } else { sides.last() }) else continue
    lines.retain(line => line == winner or not marking.is_on(line))
  }

  lines.map(line => "{line}\n").join("")
}

pub fn Edit.made_in(self, text: Str, unused: Str) -> Text {
  match self {
    :write(marking) => marking.written_in(text, unused)
    :reuse(marking) => marking.written_in(text, "104")
    :erase(marking) => marking.erased_from(text)
    :settle(keeps_first) => with_losers_deleted(text, keeps_first)
  }
}

// Returns the text of the turn's conflict copy, once it's merged.
pub fn Turn.play(self, number: Int, copy_path: Str, edit originals: List<Text>) -> Text? {
  (start, our_word, their_word) = (original_text(), "ann {number}", "ben {number}")
  theirs = @theirs.map(change => change.made_in(start, their_word))
  if theirs is some(text) { write_file(copy_path, text) }
  write_file(original, @ours.made_in(start, our_word))
  originals.push(original_text())
  merge_everything()
  originals.push(original_text())

  if @ours is :write(marking) { expect marking.has_value(our_word) }
  if @theirs is some(:write(marking)) {
    expect marking.has_value(their_word)
    if @ours == :write(marking) {
      expect listed().contains("bar {marking.bar}, {marking.label}: {our_word}  OR  {their_word}\n")
    }
  }

  theirs
}
