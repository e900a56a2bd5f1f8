// A sheet is a copy of the list of bars, on which the players have written their decisions.
//
//     haydn.txt
//       bar 1, tempo: 104  OR  96
//     => 100
import unicode
import ./list_line { shows_value }
import ./merge { erased }
import ./score { is_indented, single_spaced }

pub const keep = "(keep)"

// What follows a decision's "=>".
pub type Answer =
  | missing
  | keep  // The tempo which won is right.
  | erase
  | slip_for_keep
  | slip_for_erased
  | value(Value)

pub type Value = Text where it != keep and it != erased

// Words that are nearly `keep` or `erased` are a slip, unless the line above shows them as a value.
pub fn Answer.of(words: Str, line_above: Text?) -> Answer {
  claim (result is :missing) == words.is_empty()
  claim (result is :keep) == (words == keep)
  claim (result is :erase) == (words == erased)
  claim if result is :value(value) { value == words }

  if words.is_empty() { return :missing }
  if words == keep { return :keep }
  if words == erased { return :erase }

  lower = words.lower_ascii()
  slip: Answer = if lower.trim_suffix(".") == "keep" or lower.starts_with(keep) {
    :slip_for_keep
  } else if lower.trim_suffix(".") == "erased" or lower.starts_with(erased) {
    :slip_for_erased
  } else {
    return :value(words)
  }

  if line_above is some(line) and shows_value(line, words) { :value(words) } else { slip }
}

// A line that begins with "=>", and whatever the lines above it say that it's about. `file` is
// empty if they name none.
pub data Decision {
  line_number: Int,
  file: Text,
  list_line: Text?,
  is_below_name: Bool = false,  // Only blank lines come between it and its file's name.
  answer: Answer,
}

pub fn Decision.keeps_all(self) -> Bool { @is_below_name and @answer is :keep }

// `shown` has the list lines under each file's name, whether or not a decision follows them.
pub data Sheet { decisions: List<Decision>, shown: Map<Text, List<Text>> }

pub fn parse(text: Str) -> Sheet {
  var decisions = List<Decision>(), shown = Map<Text, List<Text>>()
  var file = "", list_line: Text? = none, follows_name = false
  for index, line in text.lines() {
    words = unicode.trim(line)
    if words.is_empty() { continue }

    above = list_line.take()
    is_below_name = replace(edit follows_name, false)
    if words.strip_prefix("=>") is some(rest) {
      answer = Answer.of(single_spaced(rest), above)
      decisions.push(Decision {
        line_number: index + 1,
        file,
        list_line: above,
        is_below_name,
        answer,
      })
    } else if is_indented(line) {
      list_line = words
      shown.get_or_insert(file, []).push(words)
    } else {
      file = words
      follows_name = true
    }
  }

  Sheet { decisions, shown }
}
