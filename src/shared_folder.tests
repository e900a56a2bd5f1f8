import system { FakeDisk }

fn disk() -> FakeDisk {
  var fake = FakeDisk.new()
  fake.files["q/a.txt"] = copy "old".bytes
  fake
}

with Fs, Disk, FileInfo, FileControl = disk()

fn contents() -> Map<Text, Text> {
  Map.of(Fs.files.keys(), path => (path, Fs.files[path].utf8_lossy()))
}

fn put_away_as(text: Str) -> (Text, Text) { ("q/.pencil/put-away/{digest(text)}/a.txt", text) }

fn rescued_as(text: Str) -> (Text, Text) { ("q/a (conflicted copy {digest(text)}).txt", text) }

test "a replaced file is put away" {
  SharedFolder.open("q").replace("a.txt", "old", "new")
  expect contents() == Map.of_pairs([("q/a.txt", "new"), put_away_as("old")])
}

test "a disk that can't swap still gets the new file" {
  Fs.supports_swaps = false
  SharedFolder.open("q").replace("a.txt", "old", "new")
  expect contents() == Map.of_pairs([("q/a.txt", "new")])
}

test "a file that has changed isn't replaced" {
  folder = SharedFolder.open("q")
  expect folder.replace("a.txt", "older", "new") fails io.Error { reason: :changed, .. }
  folder.release_held()
  expect contents() == Map.of_pairs([("q/a.txt", "old")])
}

test "a file is put away only with the contents that were expected" {
  SharedFolder.open("q").put_away("a.txt", "older")
  expect contents() == Map.of_pairs([rescued_as("old")])
}

test "a file that's empty or still being written isn't read" {
  folder = SharedFolder.open("q")
  expect folder.read_finished("a.txt") == "old"
  _writing = io.open_to_write("q/a.txt")
  io.save("q/empty.txt", "")
  expect folder.read_finished(each("a.txt", "empty.txt", "missing.txt")) is none
}

test "a file that's being written isn't replaced" {
  folder = SharedFolder.open("q")
  _writing = io.open_to_write("q/a.txt")
  expect folder.replace("a.txt", "old", "new") fails io.Error { reason: :busy, .. }
  folder.release_held()
  expect contents() == Map.of_pairs([("q/a.txt", "old")])
}

test "a file that was opened just as it was moved is held until that save is over" {
  folder = SharedFolder.open("q")
  held = "{holding}/{digest("old")}-/a.txt"
  folder.make_room_for(held)
  folder.files.rename("a.txt", held)
  {
    editor = folder.files.open_to_write(held)
    expect folder.release_held() fails io.Error { reason: :busy, .. }
    editor.add(" and more")
  }

  folder.release_held()
  expect contents() == Map.of_pairs([rescued_as("old and more")])
}

test "whenever the power fails, the file is the old one or the new one, and the old one is kept" {
  Disk.power_loss_after = each(0..60)
  SharedFolder.open("q").replace("a.txt", "old", "new") catch _ {}
  Disk.restart(each(0..4))
  SharedFolder.open("q").release_held()
  expect contents() == Map.of_pairs([("q/a.txt", "old")])
    or contents() == Map.of_pairs([("q/a.txt", "new"), put_away_as("old")])
}
