// How files were read for the legacy versions in a History. It's only used to recognize those.
part of score

pub fn legacy_marks(text: Str) -> Marks {
  var found: Marks = Map(), bar = ""
  for line in text.lines() {
    words = single_spaced(line)
    if legacy_bar(words) is some(next) {
      bar = next
    } else if parse_mark(bar, words) is some(mark) {
      found.get_or_insert(mark.slot, Set()).add(mark.value)
    }
  }

  found
}

// A heading was "bar" or "bars", and then one word that began with a digit.
fn legacy_bar(words: Str) -> Text? {
  lower = words.lower_ascii()
  label =
    (try (lower.strip_prefix("bar ") else lower.strip_prefix("bars "))).trim_suffix(":").trim()
  if not (try label.get(0)).is_digit() or label.has(' ') or label.has(':') { return none }

  var bar = label
  while bar.starts_with("0") and bar.get(1) is some(next) and next.is_digit() { bar = bar[1..] }
  bar
}
