// Where each original's Memory is saved. That's outside the shared folder, or the sync tool would
// make conflict copies of it too.
import codec
import io
import sha256
import ./memory { Memory }

pub type MemoryStore { place: Path, shared_folder: Text }

pub data Damaged { file: Text }

Damaged is Shown {
  fn text(self) -> LogLine { "its memory is damaged: remove {@file} to start afresh" }
}

pub fn MemoryStore.open(place: Path, shared_folder: Path) -> MemoryStore {
  io.make_private_folders(place)
  MemoryStore { place, shared_folder: io.real_path(shared_folder) }
}

fn MemoryStore.file_of(self, original: Str) -> Path {
  "{@place}/{codec.hex(sha256.sha256("{@shared_folder}/{original}")[..16])}"
}

pub fn MemoryStore.load(self, original: Str) -> Memory {
  file = @file_of(original)
  saved = io.read(file) catch io.Error { reason: :missing, .. } { return Memory.new() }
  Memory.decode(saved) else fail Damaged { file: "{file.display()}" }
}

pub fn MemoryStore.save(self, original: Str, remembered: Memory) {
  claim if succeeds { io.save(durable: true) returned _ }

  io.save(@file_of(original), remembered.encode())
}
