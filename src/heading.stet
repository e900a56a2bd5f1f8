// The ways in which players spell a bar's heading.

// "Bars 12 – 15: coda" has the bar "12-15", the spelling "Bars 12 – 15" and the rest "coda".
pub data Heading { bar: Text, spelling: Str, rest: Str }

// Reads a line whose words have single spaces between them. If it was indented, it's only a heading
// when nothing follows the bar, since a remark may mention another bar.
pub fn parse(words: Str, is_indented: Bool) -> Heading? {
  if not words.first_bytes(3).equals_no_case_ascii("bar") { return none }
  after_word = if words.get(3) is some('s' | 'S') { words[4..] } else { words[3..] }
  (bar, after_bar) = try split_bar(after_word.trim_start())

  rest = after_bar[after_bar.bytes.skip(0, separators)..].trim_prefix(":").trim_start()
  if is_indented and not rest.is_empty() { return none }
  Heading { bar, spelling: words.trim_suffix(after_bar), rest }
}

// One colon may follow these. Whatever comes after that is a value, even if it's only a period.
const separators = ascii_set(" .,")

// Returns the bar or the range that the text begins with, and what follows it.
fn split_bar(text: Str) -> (Text, Str)? {
  (first, rest) = try split_number(text)
  from_dash = rest.trim_start()
  if (from_dash.strip_prefix("-") else from_dash.strip_prefix("–")) is some(after_dash)
      and split_number(after_dash.trim_start()) is some((last, after_range))
      and not is_ordinal(last) {
    return ("{first}-{last}", after_range)
  }

  (first, rest)
}

// "bar 12 - 2nd time" isn't a range.
fn is_ordinal(number: Str) -> Bool {
  ["st", "nd", "rd", "th"].any(ending => number.ends_with(ending))
}

const letters_and_digits = ascii_set_where(byte => byte.is_letter() or byte.is_digit())

// Returns the number that the text begins with, such as 12, 12a or 12.3, and what follows it.
fn split_number(text: Str) -> (Text, Str)? {
  if not has_digit_at(text, 0) { return none }

  var start = 0, end = text.bytes.skip(0, letters_and_digits)
  while text.get(end) == '.' and has_digit_at(text, end + 1) {
    end = text.bytes.skip(end + 1, letters_and_digits)
  }

  while text[start] == '0' and has_digit_at(text, start + 1) { start += 1 }
  (text[start..end].lower_ascii(), text[end..])
}

fn has_digit_at(text: Str, at: Int) -> Bool { text.get(at) is some(byte) and byte.is_digit() }
