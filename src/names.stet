// Which files hold markings, and which of those are a sync tool's conflict copies.

const extensions: List<Text> = ["txt", "marks"]

// The list of bars to discuss, at the top of the shared folder.
pub const agenda = "bars-to-discuss.txt"

// Editors and sync tools give their unfinished files and their own folders such names.
pub fn is_hidden(name: Str) -> Bool { name.starts_with(".") or name.starts_with("~") }

// Splits "haydn/op76.txt" into "haydn/" and "op76.txt".
pub fn split_path(path: Str) -> (Str, Str) {
  start = (path.find_last('/') else -1) + 1
  (path[..start], path[start..])
}

pub fn may_hold_markings(path: Str) -> Bool {
  name = split_path(path).1
  (_, some(extension)) = name.cut_last('.') else return false
  not is_hidden(name) and extensions.has(extension.lower_ascii()) and original_of(path) != agenda
}

// Returns the path of the file that this is a conflict copy of, or the same path if it isn't one.
// A copy of a copy belongs to the first original.
pub fn original_of(path: Str) -> Text {
  (folder, name) = split_path(path)
  (full_stem, some(extension)) = name.cut_last('.') else return path
  var stem = full_stem
  while without_last_tag(stem) is some(shorter) and not shorter.is_empty() { stem = shorter }
  "{folder}{stem}.{extension}"
}

// A number may follow the tag, as it does when a copy's name is already taken.
fn without_last_tag(full_stem: Str) -> Str? {
  stem = without_number(full_stem) else full_stem
  without_dated_tag(stem, ".sync-conflict-")  // Syncthing
    else without_dated_tag(stem, "_conflict-")  // ownCloud
    else without_bracketed_tag(stem)
}

// Takes an ending such as " (1)" off a stem.
fn without_number(stem: Str) -> Str? {
  (before, some(number)) = (try stem.strip_suffix(")")).cut_last('(') else return none
  if number.is_empty() or not number.bytes.all(byte => byte.is_digit()) { return none }
  before.strip_suffix(" ")
}

// The tag is followed by a date and a time, and perhaps by a device's id.
fn without_dated_tag(stem: Str, tag: Str) -> Str? {
  parts = stem.split_text(tag).list()
  if parts.size < 2 { return none }
  ending = parts[parts.size - 1]
  fields = ending.split('-').list()
  [date, time, ..] = fields else return none
  is_device = fields.size == 2
    or (fields.size == 3 and fields[2].bytes.all(byte => byte.is_letter() or byte.is_digit()))
  if not (is_digits(date, 8) and is_digits(time, 6) and is_device) { return none }
  stem[..stem.size - ending.size - tag.size]
}

fn is_digits(text: Str, count: Int) -> Bool {
  text.size == count and text.bytes.all(byte => byte.is_digit())
}

// Dropbox and Nextcloud write "conflicted copy" in brackets, and Seafile writes "SFConflict". The
// brackets may have others inside them, as in "(Ben (viola)'s conflicted copy 2027-01-07 (1))".
fn without_bracketed_tag(stem: Str) -> Str? {
  if not stem.ends_with(")") { return none }
  var depth = 0
  for at, byte in reverse stem.bytes {
    if byte == ')' { depth += 1 }
    if byte == '(' { depth -= 1 }
    if depth > 0 { continue }

    tag = stem[at..].lower_ascii()
    if not (tag.contains("conflicted copy") or tag.starts_with("(sfconflict ")) { return none }
    return stem[..at].trim_suffix(" ")
  }

  none
}

// Returns a name for a conflict copy of our own making. `id` has only letters and digits.
pub fn new_copy_of(path: Str, id: Str) -> Text {
  original = original_of(path)
  (stem, some(extension)) = original.cut_last('.') else panic("markings have an extension")
  "{stem} (conflicted copy {id}).{extension}"
}
