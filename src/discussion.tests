fn listed(text: Str) -> Text { describe("a.txt", score.parse(text).marks(), has_bars: true) }

test "a file in which everyone agrees isn't listed" {
  expect listed("bar 1\ntempo: 96\ntempo: 96\nviola bowing: up\nbar 2\ntempo: 80\n# a\n# b") == ""
}

test "disagreements are listed in the order of their bars" {
  expect listed("bar 12\ntempo: 96\ntempo: 80\nbar 9\n? viola bowing: up\n? viola bowing: down")
    == "a.txt\n  bar 9, viola bowing: down  OR  up\n  bar 12, tempo: 80  OR  96\n"
}

test "different tempos for one bar are listed even under different instruments" {
  expect listed("bar 1\ncello tempo: 90\nviola tempo: 96")
    == "a.txt\n  bar 1, cello tempo: 90\n  bar 1, viola tempo: 96\n"
  expect listed("bar 1\ncello tempo: 90\nviola tempo: 90") == ""
}

test "a dropped tempo's line ends with its marking's present values" {
  (lines, now) = each(
    ("Cello Tempo: 96", "96"),
    ("? cello tempo: 96\n? cello tempo: 104", "104  OR  96"),
    ("? cello tempo: (erased)", "(erased)"),
    ("tempo: 96\nbar 3\ncello tempo: 60", "(erased)"),
  )
  expect listed("bar 2\n# a merge dropped cello tempo: 80\n{lines}")
    .ends_with("\n  bar 2, a merge dropped cello tempo: 80  NOW  {now}\n")
}

test "a remark that's lost its marking is still listed" {
  expect listed("bar 2\ntempo: 96\ncello\n# a merge dropped cello")
    == "a.txt\n  bar 2, a merge dropped cello  NOW  (erased)\n"
}
