// One look at the whole folder, which remembers each original, merges its conflict copies and lists
// the bars to discuss. It goes by what's on the disk, so it's always safe to run again.
part settle, waiting

import io
import system
import ./agenda
import ./marks { Marks, fingerprint }
import ./memory { ConflictCopy, CopyKind, Memory }
import ./memory_store { MemoryStore }
import ./score { Score }
import ./shared_folder { SharedFolder, Times }

pub data Sweeper {
  folder: SharedFolder,
  memories: MemoryStore,
  patience: Duration = 0s,  // how long a copy waits for an original that looks out of date
}

// What a sweep had to leave for a later one.
pub data Leftovers {
  waiting: List<Text> = [],
  failures: List<Text> = [],
  // Nothing announces that a disk has room again, or that a network drive has changed.
  sweep_again_after: Duration = 1m,
}

// A file's text, what it says, and the file's times just before it was read.
type Reading { text: Text, score: Score, times: Times }
  claim identical(@score, score.parse(@text))

pub fn Sweeper.sweep(self) -> Leftovers {
  _turn = @folder.take_turn() catch e {
    // Where we can't have a folder of our own, nothing can be settled, so there's no turn to take.
    if e.reason is :denied | :read_only | :full | :link | :not_folder { return @sweep_in_turn() }
    return Leftovers { failures: ["{e}"] }
  }

  @sweep_in_turn()
}

fn Sweeper.sweep_in_turn(self) -> Leftovers {
  var left = Leftovers {}
  @folder.release_held() catch e { left.failures.push("{e}") }
  originals = shared_folder.find_originals(@folder.files, e => left.failures.push("{e}"))
  for original, copies in originals {
    @remember(original) catch e { left.failures.push("can't remember {original}: {e}") }
    for conflict_copy in copies {
      wait = @merge_copy(original, conflict_copy) catch e {
        left.failures.push("can't merge {conflict_copy}: {e}")
        continue
      }

      if wait is some(why) {
        left.waiting.push("{conflict_copy} is waiting: {why.reason()}")
        if why is :old_original(time_left) {
          left.sweep_again_after = min(left.sweep_again_after, time_left)
        }
      }
    }
  }

  agenda.publish(@folder.files, agenda.of_folder(@folder.files)) catch e {
    left.failures.push("can't write the list of bars: {e}")
  }

  left
}

fn Sweeper.read(self, path: Str) -> Reading? {
  // This comes first, so that a later file isn't taken for the one that was read.
  times = @folder.times(path) catch io.Error { reason: :missing, .. } { return none }
  text = try @folder.read_finished(path)
  Reading { score: score.parse(text), text, times }
}

fn Sweeper.remember(self, original: Str) {
  // A file in another encoding is only worth a message once it has a conflict.
  found = @read(original) catch io.Error { reason: :not_utf8, .. } { return }
  if found is some(ours) and ours.score.has_bars() { _ = @memory_with(original, ours) }
}

// Returns an original's memory, brought up to date.
fn Sweeper.memory_with(self, original: Str, ours: Reading) -> Memory {
  var remembered = @memories.load(original)
  has_new_text = remembered.see_text(ours.text, ours.times)
  if remembered.see_original(ours.score.marks()) or has_new_text { @record(original, remembered) }
  remembered
}

// The original goes first, or a power cut could leave a receipt for a merge that it undid.
fn Sweeper.record(self, original: Str, remembered: Memory) {
  claim before MemoryStore.save(_, _, _) { SharedFolder.make_durable(path: original) returned _ }
  claim if succeeds { MemoryStore.save(original: original) returned _ }
  claim before MemoryStore.save(_, _, saved) { identical(saved, remembered) }

  @folder.make_durable(original)
  @memories.save(original, remembered)
}

// Returns none once the copy is merged and put away.
fn Sweeper.merge_copy(self, original: Str, conflict_copy: Str) -> Wait? {
  // The copy is put away only after the merge has been worked out, written and recorded.
  // What's put away is that copy, with the text whose markings were merged.
  claim before SharedFolder.put_away(_, path, was) {
    path == conflict_copy
      and any Sweeper.write_merge(_, into, _, _, sent, _, _) returned _ {
        into == original and sent.name == path and identical(sent.marks, score.parse(was).marks())
      }
  }

  // Nothing is merged until the original has been read in full.
  claim before Sweeper.write_merge(_, _, found, _, _, _, _) {
    any SharedFolder.read_finished(_, path) returned text {
      path == original and text == found.text
    }
  }

  ours = @read(original) else return :no_original
  theirs = @read(conflict_copy) else return :unfinished
  if not ours.score.has_bars() and not theirs.score.has_bars() { return :no_bars }

  var remembered = @memory_with(original, ours)
  arrived = ConflictCopy.of(conflict_copy, theirs.score)
  kind = remembered.recognize(arrived, theirs.text)
  if @wait_for_newer_original(ours, theirs, arrived, kind, remembered) is some(wait) { return wait }

  @write_merge(original, ours, theirs, arrived, kind, edit remembered)
  @folder.put_away(conflict_copy, theirs.text)

  match kind {
    :new => Log.line("merged {conflict_copy} into {original}")
    :renamed(_) | :resent(_) => Log.line("put away {conflict_copy}, which was merged before")
  }

  none
}

fn Sweeper.write_merge(
  self,
  original: Str,
  ours: Reading,
  theirs: Reading,
  arrived: ConflictCopy,
  kind: CopyKind,
  edit remembered: Memory,
) {
  proved require identical(kind, remembered.kind_of(arrived))

  // The original had the merged markings already, or was replaced by a text that has them.
  claim if succeeds {
    last Memory.begin_merge returned merged
      and (ours.score.marks() == merged
        or any SharedFolder.replace(_, path, _, text) returned _ {
          path == original and score.parse(text).marks() == merged
        })
  }

  // It's these two files that are merged, and the original is only replaced if it's still as it
  // was.
  claim before Memory.begin_merge(_, mine, sent, _) {
    identical(mine, score.parse(ours.text).marks()) and identical(sent, arrived)
  }

  claim before SharedFolder.replace(_, path, was, _) { path == original and was == ours.text }

  // The same copy under the same name doesn't touch the original.
  claim if kind is :resent(_) { SharedFolder.replace never called }

  // The memory that's recorded has this copy's receipt.
  claim before Sweeper.record(_, _, recorded) {
    recorded.has_receipt(arrived.name, fingerprint(arrived.marks), arrived.settled)
  }

  claim if succeeds { Sweeper.record(original: original) returned _ }
  claim before SharedFolder.replace(_, _, _, _) { Sweeper.record never called }

  our_marks = ours.score.marks()
  merged = remembered.begin_merge(our_marks, arrived, kind)
  @memories.save(original, remembered)

  // A file that already has the markings isn't written, so the sync tool has nothing to send.
  text: Text? = if our_marks == merged { none } else { ours.score.rewritten(merged, theirs.score) }
  @update(original, ours, text, merged, edit remembered)
}

// Replaces the original if it has a new text, and remembers that it now has these markings.
fn Sweeper.update(
  self,
  original: Str,
  was: Reading,
  new_text: Text?,
  new_marks: Marks,
  edit remembered: Memory,
) {
  if new_text is some(text) {
    @folder.replace(original, was.text, text)
    remembered.see_text(text, @folder.times(original))
  }

  remembered.see_original(new_marks)
  @record(original, remembered)
}
