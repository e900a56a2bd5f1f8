// All that's remembered about one original: its versions, and the copies merged into it.
import bytes { Bytes }
import ./doubt
import ./history { History, VersionId }
import ./legacy
import ./marks { Marks, Slot, fingerprint, says }
import ./merge
import ./score { Score }
import ./shared_folder { Times, digest }

pub type Memory {
  history: History = History.new(),
  original: VersionId = 0,  // the version that the original had when it was last seen
  receipts: List<Receipt> = [],
  pending: Pending? = none,
  sighting: Sighting? = none,
}
  // No save, settlement or merge makes it forget a copy.
  claim every method { @keeps_receipts_of(old self) }

Memory is Bytes { is_saved = true }

// A player who settles a disagreement can end up with just the markings of the copy that caused it.
// Only `settled` tells that file from a repeat.
pub data ConflictCopy { name: Text, marks: Marks, settled: Set<Slot> = Set() }

pub fn ConflictCopy.of(name: Str, found: Score) -> ConflictCopy {
  ConflictCopy { name, marks: found.marks(), settled: found.settled_slots() }
}

// What a copy is to the memory. A renamed or a resent one is a repeat of one that was merged.
pub type CopyKind =
  | new              // It has to be merged.
  | renamed(Repeat)  // Its markings haven't had this name, so a player may have settled on them.
  | resent(Repeat)   // Its markings have come under this name, with or without their signs.

// `first` is the oldest receipt for the same contents, signs and all. `has_own_receipt` says that
// one of those has this copy's name too.
pub type Repeat { first: Receipt, has_own_receipt: Bool }

// Says that the markings of the copy with this name have been merged. `settled` is none if an
// earlier pencil saved this.
pub data Receipt {
  name: Text,
  version: VersionId,
  settled: Set<Slot>? = none,
  was_original: Bool = false,  // The original was that very version, and the merge left it so.
}

// A merge that has been worked out. It counts as made once the original is seen with this
// fingerprint, so it doesn't matter which side of the write a crash comes.
data Pending { receipt: Receipt, fingerprint: Text, kept_open: List<Slot> = [] }

// The original's latest text, and the file's times when it was first seen with that text.
data Sighting { digest: Text, times: Times }

// Whether this receipt is for a copy with these contents, whatever its name.
spec fn Memory.covers(self, receipt: Receipt, print: Text, settled: Set<Slot>) -> Bool {
  @history.versions.get(receipt.version) is some(version)
    and version.fingerprint == print
    and (receipt.settled is none or receipt.settled == settled)
}

pub spec fn Memory.has_receipt(self, name: Text, print: Text, settled: Set<Slot>) -> Bool {
  any receipt in @receipts { receipt.name == name and @covers(receipt, print, settled) }
}

// Whether a copy with these markings has been merged under this name.
spec fn Memory.has_had(self, name: Text, print: Text) -> Bool {
  any receipt in @receipts {
    receipt.name == name
      and @history.versions.get(receipt.version) is some(version)
      and version.fingerprint == print
  }
}

spec fn Memory.keeps_receipts_of(self, before: Memory) -> Bool {
  every name: Text, print: Text, settled: Set<Slot> {
    if before.has_receipt(name, print, settled) { @has_receipt(name, print, settled) }
  }
}

pub fn Memory.new() -> Memory { Memory {} }

pub fn Memory.encode(self) -> List<u8> { bytes.encode(self) }

// Returns none if the bytes are damaged.
pub fn Memory.decode(saved: [u8]) -> Memory? {
  memory = try bytes.try_decode<Memory>(saved)
  count = memory.history.versions.size
  is_sound = memory.history.is_sound()
    and memory.original < count
    and memory.receipts.all(receipt => receipt.version < count)
    and (memory.pending?.receipt.version else 0) < count
  if is_sound { memory } else { none }
}

// Records what the original holds now. Returns false if that's nothing new.
pub fn Memory.see_original(edit self, seen: Marks) -> ignorable Bool {
  // A copy gets its receipt when the original is seen with the merged markings, and only then.
  claim if (old @pending) is some(made) and made.fingerprint == fingerprint(seen) {
    @receipts.has(made.receipt)
  } else {
    identical(@receipts, old @receipts)
  }

  print = fingerprint(seen)
  is_merge = @pending?.fingerprint == print
  is_new = print != @history.versions[@original].fingerprint
  next = @history.versions.size
  if is_new {
    // A return to earlier markings is a change of mind, as when a disagreement is settled.
    follows_original = is_merge or @history.find(print) is not none
    parent = if follows_original { @original } else { @history.closest(seen) }
    @original = @history.add(seen, parent, is_merge)
  }

  if is_merge and @pending.take() is some(made) {
    @receipts.push_unique(made.receipt)
    for slot in made.kept_open { @history.versions[@original].kept_open[slot] = next }
  }

  is_new or is_merge
}

// Records the original's text and times. Returns false if the text is as it was, and then keeps the
// earlier times, since the file has only been touched.
pub fn Memory.see_text(edit self, text: Str, times: Times) -> ignorable Bool {
  claim result == ((old @sighting)?.digest != digest(text))
  claim if result {
    @sighting == Sighting { digest: digest(text), times }
  } else {
    identical(self, old self)
  }

  seen = Sighting { digest: digest(text), times }
  if @sighting?.digest == seen.digest { return false }
  @sighting = seen
  true
}

// Returns the times of the text that `see_text` was last given.
pub fn Memory.text_times(self) -> Times {
  @sighting?.times else panic("the original's text has been seen")
}

// Says what a copy with this text is. If the first build merged it, that's recorded afresh.
pub fn Memory.recognize(edit self, theirs: ConflictCopy, text: Str) -> CopyKind {
  claim identical(result, @kind_of(theirs))

  if legacy.merged_version(@history, @receipts, theirs.name, text) is some(earlier) {
    @renew_receipt(theirs, earlier)
  }

  @kind_of(theirs)
}

// Gives a copy that was merged as the version `earlier` a receipt for its markings as they're read
// now.
fn Memory.renew_receipt(edit self, theirs: ConflictCopy, earlier: VersionId) {
  version = match @kind_of(theirs) {
    :new => @history.add(theirs.marks, earlier)
    :renamed(repeat) => repeat.first.version
    :resent(_) => return
  }

  @history.versions[version].was_in_conflict = true
  @receipts.push(theirs.receipt(version, was_original: false))
}

pub fn Memory.kind_of(self, theirs: ConflictCopy) -> CopyKind {
  claim if @has_receipt(theirs.name, fingerprint(theirs.marks), theirs.settled) {
    result is :resent(_)
  }

  claim if result is :resent(_) { @has_had(theirs.name, fingerprint(theirs.marks)) }
  claim if result is not :new {
    any receipt in @receipts { @covers(receipt, fingerprint(theirs.marks), theirs.settled) }
  }

  print = fingerprint(theirs.marks)
  same_marks = @receipts.filter(receipt => @history.versions[receipt.version].fingerprint == print)
  same_contents =
    same_marks.filter(receipt => receipt.settled is none or receipt.settled == theirs.settled)
  first = same_contents.first() else return :new
  has_own_receipt = same_contents.any(receipt => receipt.name == theirs.name)
  if not has_own_receipt and @may_be_moved_aside(print, same_contents) { return :new }

  repeat = Repeat { first, has_own_receipt }
  if same_marks.any(receipt => receipt.name == theirs.name) {
    :resent(repeat)
  } else {
    :renamed(repeat)
  }
}

// Returns true if the original has had just these markings since they got these receipts, and may
// have lost some of them. A copy that has them may then be the original itself.
fn Memory.may_be_moved_aside(self, print: Str, receipts: [Receipt]) -> Bool {
  latest = @history.find(print) else panic("a receipt's version is remembered")
  was_only_a_copy = receipts.any(receipt => receipt.version == latest and not receipt.was_original)
  not was_only_a_copy and not @history.builds_on(@original, latest)
}

// Returns true if the copy seems to come from the original as it is now. Then the edit that it
// conflicted with may still be on its way.
pub fn Memory.is_ahead_of_original(self, theirs: Marks) -> Bool {
  @history.find(fingerprint(theirs)) is none and @history.closest(theirs) == @original
}

// Returns true if the copy's markings would only be kept because the original has them already.
// A sync tool replaces an original that we haven't changed without keeping a copy of it.
pub fn Memory.relies_on_original(self, ours: Marks, theirs: ConflictCopy, kind: CopyKind) -> Bool {
  proved require identical(kind, @kind_of(theirs))

  match kind {
    :new => {
      var trial = copy self
      trial.begin_merge(ours, theirs, kind) == ours
    }

    // With no receipt of its own, it may be the original itself that has just lost a conflict.
    :renamed(repeat) | :resent(repeat) => not repeat.has_own_receipt and theirs.marks == ours
  }
}

// Returns what the original should hold with this copy merged into it. The merge is finished by
// `see_original`. `ours` has to come from the file itself, so that a damaged memory can only spoil
// the starting point.
pub fn Memory.begin_merge(edit self, ours: Marks, theirs: ConflictCopy, kind: CopyKind) -> Marks {
  proved require identical(kind, @kind_of(theirs))

  // A repeat changes nothing under a name that it has had before.
  claim if kind is :resent(_) { identical(result, ours) }

  // Under a new name, all that it can add is remarks on its own tempos.
  claim if kind is not :new { merge.only_remarks_on(theirs.marks, ours, result) }

  // A copy that isn't a repeat is merged. Whichever start is picked, no tempo goes without a trace.
  claim if kind is :new {
    every slot: Slot, tempo: Text {
      if slot.kind is :tempo and (says(ours, slot, tempo) or says(theirs.marks, slot, tempo)) {
        merge.is_traced(result, slot, tempo)
      }
    }
  }

  // Being taken for a repeat only excuses markings that have come under this name before.
  claim if not (old self).has_had(theirs.name, fingerprint(theirs.marks)) {
    every slot: Slot, tempo: Text {
      if slot.kind is :tempo
          and tempo != merge.erased
          and (says(ours, slot, tempo) or says(theirs.marks, slot, tempo)) {
        merge.is_traced(result, slot, tempo)
      }
    }
  }

  // The copy's receipt waits for these very markings.
  claim identical(@receipts, old @receipts)
  claim @pending is some(made)
    and made.fingerprint == fingerprint(result)
    and made.receipt.name == theirs.name
    and @covers(made.receipt, fingerprint(theirs.marks), theirs.settled)

  var kept_open = List<Slot>()
  (merged, receipt) = match kind {
    :new => {
      version = @history.find(fingerprint(theirs.marks))
        else @history.add(theirs.marks, @history.closest(theirs.marks))
      conflict = @history.start_conflict(@original, version)
      both = merge.merge(doubt.start_of(@history, conflict), ours, theirs.marks)
      kept_open = doubt.hidden_choices(@history, version, theirs.marks, ours, both)
      (both, theirs.receipt(version, was_original: version == @original))
    }
    :renamed(repeat) => (merge.remark_on_repeat(ours, theirs.marks), repeat.receipt_for(theirs))
    :resent(repeat) => (copy ours, repeat.receipt_for(theirs))
  }

  @pending = Pending { receipt, fingerprint: fingerprint(merged), kept_open }
  merged
}

fn ConflictCopy.receipt(self, version: VersionId, was_original: Bool) -> Receipt {
  Receipt { name: @name, version, settled: @settled, was_original }
}

// A repeat mustn't vouch for a later version with the same markings, which may yet lose a conflict.
fn Repeat.receipt_for(self, theirs: ConflictCopy) -> Receipt {
  theirs.receipt(@first.version, @first.was_original)
}
