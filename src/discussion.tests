fn listed(text: Str) -> Text { describe("a.txt", score.parse(text).marks()) }

test "a file in which everyone agrees isn't listed" {
  expect listed("bar 1\ntempo: 96\ntempo: 96\nviola bowing: up\nbar 2\ntempo: 80\n# a\n# b") == ""
}

test "disagreements are listed in the order of their bars" {
  expect listed("bar 12\ntempo: 96\ntempo: 80\nbar 9\n? viola bowing: up\n? viola bowing: down")
    == "a.txt\n  bar 9, viola bowing: down  OR  up\n  bar 12, tempo: 80  OR  96\n"
}

test "different tempos for one bar are listed even under different instruments" {
  expect listed("bar 1\ncello tempo: 90\nviola tempo: 96")
    == "a.txt\n  bar 1, cello tempo: 90\n  bar 1, viola tempo: 96\n"
  expect listed("bar 1\ncello tempo: 90\nviola tempo: 90") == ""
}
