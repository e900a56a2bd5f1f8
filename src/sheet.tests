// Returns each decision as its number, file, list line and value.
fn read(text: Str) -> List<Text> {
  parse(text).decisions.map(found => {
    value = match found.answer {
      :missing => ""
      :value(words) => "{words}"
      else => "{found.answer}"
    }

    "{found.line_number}|{found.file}|{found.list_line else "-"}|{value}"
  })
}

test "a decision is about the list line above it, and the file above that" {
  expect read("Tuesday\na.txt\n  one\n  two\n=> 1\n  three\n=> 2\nb.txt\n  four\n=> 3\nthe end")
    == ["5|a.txt|two|1", "7|a.txt|three|2", "10|b.txt|four|3"]
}

test "blank lines, line endings and spaces at the ends don't matter" {
  indent = each(" ", "\t", "\u{a0}")
  expect read("\u{feff}a.txt \r\n\r\n{indent}1  OR  2 \r\n{indent}\r\n{indent}=>1 \t 3 \r\n")
    == ["5|a.txt|1  OR  2|1 3"]
}

test "only an arrow that begins a line makes a decision" {
  expect read("a.txt\n  one => 1\n=> up => down\n# => 2") == ["3|a.txt|one => 1|up => down"]
}

test "a decision may lack any of its parts" {
  expect read("=> 1\n  one\n=> 2\n  two\na.txt\n=> 3\n  three\n=>")
    == ["1||-|1", "3||one|2", "6|a.txt|-|3", "8|a.txt|three|"]
}

test "a decision is neither a list line nor a file" {
  indent = each("", "  ")
  expect read("a.txt\n  one\n{indent}=> 1\n=> 2") == ["3|a.txt|one|1", "4|a.txt|-|2"]
}

test "(keep) is about a whole file if only blank lines come between it and the name" {
  (text, keeps_all) = each(
    ("a.txt\n=> (keep)", true),
    ("a.txt\r\n\r\n \r\n  =>(keep) \r\n", true),
    ("a.txt\n  one\n=> (keep)", false),
    ("a.txt\n  one\n=> 1\n=> (keep)", false),
    ("a.txt\n=> 1\n=> (keep)", false),
    ("=> (keep)", false),
    ("a.txt\n=> {each("keep", "(Keep)", "(keep) it", "")}", false),
  )
  expect parse(text).decisions.last()?.keeps_all() == keeps_all
}

test "a file's lines are gathered from under each mention of its name" {
  shown = parse("a.txt\n  one \n=> 1\n\n  two\nb.txt\n  three\na.txt\n=> (keep)\n  four").shown
  expect shown.keys() == ["a.txt", "b.txt"]
  expect shown["a.txt"] == ["one", "two", "four"] and shown["b.txt"] == ["three"]
}
