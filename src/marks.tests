import ./samples { SampleLine, marks_of, text_of }

test "a fingerprint doesn't depend on the order of markings or of values" {
  expect fingerprint(marks_of("bar 1; a: 1; a: 2; b: 1; bar 2; a: 1"))
    == fingerprint(marks_of("bar 2; a: 1; bar 1; b: 1; a: 2; a: 1"))
}

test "two files have the same fingerprint only if they have the same markings" (
  lines: List<SampleLine>,
  at: Size,
  other: SampleLine,
) {
  var changed = copy lines
  changed.insert(at % (lines.size + 1), other)
  (before, after) = (marks_of(text_of(lines)), marks_of(text_of(changed)))
  expect (fingerprint(before) == fingerprint(after)) == (before == after)
}
