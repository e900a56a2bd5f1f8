import ./marks { values_at }

fn values_in(text: Str, bar: Str, kind: Kind, name: Str) -> List<Text> {
  values_at(parse(text).marks(), Slot { bar, kind, name }).keys()
}

test "a marking belongs to the bar above it" {
  text = "Haydn\n\nbar 1\n  tempo: 96\n  cello bowing: down\nbar 2\n  cello bowing: up\n"
  expect values_in(text, "", :remark, "Haydn") == [""]
  expect values_in(text, "1", :tempo, "tempo") == ["96"]
  expect values_in(text, "1", :marking, "cello bowing") == ["down"]
  expect values_in(text, "2", :marking, "cello bowing") == ["up"]
  expect parse(text).marks().size == 4
}

test "spacing, line endings and the case of a name don't matter" {
  untidy = "\u{feff}Bar  012:\r\n\tCello   Bowing :down,  up \r\n\r\n"
  expect parse(untidy).marks() == parse("bar 12\ncello bowing: down, up").marks()
}

test "a tempo is recognized however it's written" {
  line = each("tempo: 96", "Tempo 96", "tempo = 96", "tempo=96", "TEMPO : 96", "? tempo: 96")
  expect values_in("bar 1\n{line}", "1", :tempo, "tempo") == ["96"]
}

test "an instrument's tempo is a tempo, and a tempo change isn't" {
  text = "bar 1\ncello tempo: 90\ntempo change: rit."
  expect values_in(text, "1", :tempo, "cello tempo") == ["90"]
  expect values_in(text, "1", :marking, "tempo change") == ["rit."]
}

test "any other line is a remark" {
  line = each("# tempo: 96", "bar lines are faint", "bar 3 is hard", "viola:", ": up", "tempo")
  expect values_in("bar 1\n{line}", "1", :remark, line) == [""]
}

test "a bar that's written twice is one bar" {
  expect values_in("bar 1\ntempo: 96\nbar 2\nbar 1\ntempo: 104", "1", :tempo, "tempo")
    == ["96", "104"]
}

test "bars are sorted by number" {
  bars: List<Text> = ["12a", "100", "", "12", "9", "12-15"]
  expect bars.sorted_by(bar => bar_order(bar)) == ["", "9", "12", "12-15", "12a", "100"]
}

test "any text can be read" (text: Text) { _ = parse(text).marks() }
