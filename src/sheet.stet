// A sheet is a copy of the list of bars, on which the players have written their decisions.
//
//     haydn.txt
//       bar 1, tempo: 104  OR  96
//     => 100
import unicode
import ./score { is_indented, single_spaced }

// This decision says that the tempo which won is right. It isn't a value for a marking.
pub const keep = "(keep)"

// A line that begins with "=>", and whatever the lines above it say that it's about. `file` is
// empty if they name none.
pub data Decision { line_number: Int, file: Text, list_line: Text?, value: Text }

pub fn decisions_in(text: Str) -> List<Decision> {
  var decisions = List<Decision>(), file = "", list_line: Text? = none
  for index, line in text.lines() {
    words = unicode.trim(line)
    if words.is_empty() { continue }

    above = list_line.take()
    if words.strip_prefix("=>") is some(rest) {
      value = single_spaced(rest)
      decisions.push(Decision { line_number: index + 1, file, list_line: above, value })
    } else if is_indented(line) {
      list_line = words
    } else {
      file = words
    }
  }

  decisions
}
