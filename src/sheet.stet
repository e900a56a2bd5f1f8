// A sheet is a copy of the list of bars, on which the players have written their decisions.
//
//     haydn.txt
//       bar 1, tempo: 104  OR  96
//     => 100
import unicode
import ./score { is_indented, single_spaced }

// This decision says that the tempo which won is right. It isn't a value for a marking.
pub const keep = "(keep)"

// A line that begins with "=>", and whatever the lines above it say that it's about. `file` is
// empty if they name none.
pub data Decision {
  line_number: Int,
  file: Text,
  list_line: Text?,
  is_below_name: Bool = false,  // Only blank lines come between it and its file's name.
  value: Text,
}

pub fn Decision.keeps_all(self) -> Bool { @is_below_name and @value == keep }

// `shown` has the list lines under each file's name, whether or not a decision follows them.
pub data Sheet { decisions: List<Decision>, shown: Map<Text, List<Text>> }

pub fn parse(text: Str) -> Sheet {
  var decisions = List<Decision>(), shown = Map<Text, List<Text>>()
  var file = "", list_line: Text? = none, follows_name = false
  for index, line in text.lines() {
    words = unicode.trim(line)
    if words.is_empty() { continue }

    above = list_line.take()
    is_below_name = replace(edit follows_name, false)
    if words.strip_prefix("=>") is some(rest) {
      value = single_spaced(rest)
      decisions.push(Decision {
        line_number: index + 1,
        file,
        list_line: above,
        is_below_name,
        value,
      })
    } else if is_indented(line) {
      list_line = words
      shown.get_or_insert(file, []).push(words)
    } else {
      file = words
      follows_name = true
    }
  }

  Sheet { decisions, shown }
}
