// Support for memories that the first build of pencil saved. It knew fewer headings, and read
// "bar 40 (coda)" as a line of the bar before. So its versions, the legacy ones, may have markings
// under the wrong bar. They come first in a history, since no new version is one.
import ./heading
import ./history { Conflict, History, VersionId }
import ./marks { Marks, Slot, fingerprint }
import ./memory { Receipt }
import ./score

// Returns the legacy version that the copy with this name and text was merged as. The name has to
// match, since different copies could have the same legacy version.
pub fn merged_version(past: History, receipts: [Receipt], name: Str, text: Str) -> VersionId? {
  receipts.first_where(receipt => {
    version = past.versions[receipt.version]
    version.is_legacy
      and receipt.name == name
      and version.fingerprint == fingerprint(legacy_marks(text))
  })?.version
}

// Reads a file as the first build did.
fn legacy_marks(text: Str) -> Marks {
  var found: Marks = Map(), bar = ""
  for line in text.lines() {
    words = score.single_spaced(line)
    if legacy_bar(words) is some(next) {
      bar = next
    } else if score.slot_and_value(bar, words) is some((slot, value)) {
      found.get_or_insert(slot, Set()).add(value)
    }
  }

  found
}

// A heading was "bar" or "bars", and then one word that began with a digit.
fn legacy_bar(words: Str) -> Text? {
  lower = words.lower_ascii()
  label =
    (try (lower.strip_prefix("bar ") else lower.strip_prefix("bars "))).trim_suffix(":").trim()
  if not (try label.get(0)).is_digit() or label.has(' ') or label.has(':') { return none }

  var bar = label
  while bar.starts_with("0") and bar.get(1) is some(next) and next.is_digit() { bar = bar[1..] }
  bar
}

// Returns what's in doubt because headings were misread in the legacy versions. That's nothing
// unless the base is one of those, or comes just after them.
pub fn doubts(past: History, conflict: Conflict) -> Set<Slot> {
  base = past.versions[conflict.base.id]
  var doubtful = Set<Slot>()
  if not past.versions[base.parent].is_legacy { return doubtful }
  misread = misread_bars(past)
  if misread.is_empty() { return doubtful }

  // A copy no longer looks like the version that it came from, so it may not have seen any change
  // since the first one. If a change was in a misread bar, only its name says where it is now.
  var moved_names = Set<Text>()
  for id, version in past.versions {
    if id <= 1 or not version.is_legacy { continue }
    doubtful.add_all(conflict.undone_slots(version))
    for change in version.changes {
      if misread.has(change.slot.bar) { moved_names.add(change.slot.name) }
    }
  }

  if base.is_legacy {
    // What a misread bar held may really have been in the next one.
    doubtful.extend(conflict.base.marks.keys().filter(slot => misread.has(slot.bar)))
  } else {
    for change in base.changes {
      if moved_names.has(change.slot.name) { doubtful.add(change.slot) }
    }
  }

  doubtful
}

// Returns the bars of legacy versions that now have another name, or hold what may be a heading.
fn misread_bars(past: History) -> Set<Text> {
  var bars = Set<Text>()
  for version in past.versions {
    if not version.is_legacy { break }
    for change in version.changes {
      Slot { bar, name, .. } = change.slot
      is_renamed = (heading.parse("bar {bar}", is_indented: false)?.bar else "") != bar
      if is_renamed or heading.parse(name, is_indented: false) is not none { bars.add(bar) }
    }
  }

  bars
}
