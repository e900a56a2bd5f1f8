// The folder that the sync tool shares. A player or the tool may change any file in it at any
// moment, and neither takes our lock.
//
// So a file is never overwritten or removed where it is. One atomic rename moves it into a holding
// folder, whose name says what we expected it to contain, and only there do we look at what we got.
// After a crash, the next run can finish that from the names alone.
//
//     .pencil/holding/KEEP-DROP/PATH   KEEP is the file's digest, and DROP is its replacement's
//     .pencil/put-away/KEEP/PATH
import codec
import file_details
import io
import sha256
import system
import ./names

pub type SharedFolder { pub readonly files: io.Folder }

const own_folder = ".pencil"
const holding = "{own_folder}/holding"
const archive = "{own_folder}/put-away"

// A replacement has this name until it's complete.
const draft = "draft"

pub fn SharedFolder.open(path: Path) -> SharedFolder {
  SharedFolder { files: io.Folder.open_to_edit(path) }
}

// Waits until no other pencil is sweeping or settling here, and keeps them waiting until the result
// is dropped. The shared folder's own lock won't do, since a watcher never lets go of that.
pub fn SharedFolder.take_turn(self) -> io.Lock {
  if not @files.exists(own_folder) { @files.make_folders(own_folder) }
  @files.subfolder(own_folder).lock()
}

pub fn digest(contents: [u8]) -> Text { codec.hex(sha256.sha256(contents)[..8]) }

fn folder_of(path: Str) -> Str { names.split_path(path).0.trim_suffix("/") }

fn SharedFolder.make_room_for(self, path: Str) {
  if path.has('/') { @files.make_folders(folder_of(path)) }
}

// Returns none if the file is missing, or may not have arrived in full. A sync tool may make an
// empty file before it has anything to put in it.
pub fn SharedFolder.read_finished(self, path: Str) -> Text? {
  if @files.is_open_for_writing(path) == true { return none }
  text = @files.read_text(path) catch io.Error { reason: :missing, .. } { return none }
  if text.is_empty() or @files.is_open_for_writing(path) == true { return none }

  // Zeros are valid UTF-8, but it takes UTF-16 or a power cut to put them in a file of text.
  if text.has(0) { fail @files.error(path, :not_utf8) }
  text
}

// Makes the file durable and puts its old contents away. Fails with :changed or :busy, and leaves
// the file alone, if it doesn't have the contents `was` or is being written.
pub fn SharedFolder.replace(self, path: Str, was: Str, now: Str) {
  place = "{holding}/{digest(was)}-{digest(now)}"
  held = "{place}/{path}"
  @release_held()
  @make_room_for(held)
  @files.stage(path, now, at: "{place}/{draft}")
  @files.rename_new("{place}/{draft}", held)

  if @files.read(path) != was.bytes { fail @files.error(path, :changed) }

  // Where the disk can't swap, a save in the instant since that check is lost.
  if not @files.swap(held, path) { @files.rename(held, path) }
  @release_held()
}

// Makes sure that a file which someone else wrote would survive a power cut.
pub fn SharedFolder.make_durable(self, path: Str) {
  claim if succeeds { io.Folder.sync(path: path) returned _ }
  claim if succeeds {
    any io.Folder.sync(_, synced) returned _ { synced == folder_of(path) }
  }

  @files.sync(path)
  @files.sync(folder_of(path))
}

// Moves a file out of sight, if it has the contents `was`.
pub fn SharedFolder.put_away(self, path: Str, was: Str) {
  held = "{holding}/{digest(was)}-/{path}"
  @make_room_for(held)
  @files.rename_new(path, held)
  @release_held()
}

// Empties the holding folder. Fails with :busy if someone is still writing to a file there.
pub fn SharedFolder.release_held(self) {
  if not @files.exists(holding) { return }

  // In reverse, a folder comes after everything in it.
  for entry in reverse @files.walk(holding, _ => true) {
    held = "{holding}/{entry.name}"
    if entry.stat.kind is :folder {
      _ = @files.remove_folder_if_empty(held)
    } else if entry.stat.kind is :file and entry.name.cut('/') is (digests, some(path)) {
      @release(held, digests, path)
    }
  }

  _ = @files.remove_folder_if_empty(holding)
}

fn SharedFolder.release(self, held: Str, digests: Str, path: Str) {
  if path == draft { return @files.remove(held) }
  if not names.may_hold_markings(path) { return }
  if @files.is_open_for_writing(held) == true { fail @files.error(held, :busy) }

  (keep, drop) = digests.cut('-')
  found = digest(@files.read(held))
  if drop == found { return @files.remove(held) }

  // Anything unexpected was saved just before we moved it, and goes back to be merged. Either name
  // has the digest in it, so a file that it replaces is the same.
  target = if found == keep { "{archive}/{found}/{path}" } else { names.new_copy_of(path, found) }
  @make_room_for(target)
  @files.rename(held, target)
}

// `arrived` is when a file was last written, moved into place or touched in any way. A sync tool
// sets `modified` to the sender's time, but can't set that one.
pub data Times { arrived: system.FileTime, modified: system.FileTime }

pub fn SharedFolder.times(self, path: Str) -> Times {
  found = file_details.metadata_in(@files, path) else fail @files.error(path, :missing)
  Times { arrived: found.changed, modified: found.modified }
}

// Returns the paths of the files that may hold markings, each original with its conflict copies.
// An original is listed even if only its copies exist.
pub fn find_originals(files: io.Folder, on_failure: fn(io.Error)) -> Map<Text, List<Text>> {
  entries = files.walk(
    "",
    below => not names.is_hidden(names.split_path(below).1),
    (below, e) => if below.is_empty() { fail e } else { on_failure(e) },
  )

  var originals = Map<Text, List<Text>>()
  for entry in entries {
    if entry.stat.kind is not :file or not names.may_hold_markings(entry.name) { continue }
    original = names.original_of(entry.name)
    edit copies = originals.get_or_insert(original, [])
    if entry.name != original { copies.push(entry.name) }
  }

  originals
}
