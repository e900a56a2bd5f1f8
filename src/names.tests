test "each sync tool's copies are paired with their original" {
  name: Text = each(
    "op. 76 (Emperor).sync-conflict-20270107-101500-ABCDEF7.txt",
    "op. 76 (Emperor).sync-conflict-20270107-101500.txt",
    "op. 76 (Emperor) (Zoë's conflicted copy 2027-01-07).txt",
    "op. 76 (Emperor) (Ben (viola)'s conflicted copy 2027-01-07 (1)).txt",
    "op. 76 (Emperor) (conflicted copy 2027-01-07 101500).txt",
    "op. 76 (Emperor)_conflict-20270107-101500.txt",
    "op. 76 (Emperor) (SFConflict ben 2027-01-07-10-15-00).txt",
    "op. 76 (Emperor) (conflicted copy 1).sync-conflict-20270107-101500-A (conflicted copy 2).txt",
    "op. 76 (Emperor).sync-conflict-20270107-101500-A.sync-conflict-20270108-101500-B.txt",
    new_copy_of("op. 76 (Emperor) (conflicted copy 1).txt", "ab12"),
  )
  expect original_of("haydn/{name}") == "haydn/op. 76 (Emperor).txt"
}

test "other names aren't taken for copies" {
  path = each(
    "haydn.txt",
    "haydn (1).txt",
    "haydn 2.txt",
    "inner_conflict-sketches.txt",
    "a.sync-conflict-2027-01.txt",
    "a_conflict-20270107-101500-b my notes.txt",
    "(conflicted copy).txt",
    "haydn conflicted copy).txt",
    "old (conflicted copy 1)/haydn.txt",
    "README",
  )
  expect original_of(path) == path
}

test "only visible text files may hold markings" {
  expect may_hold_markings(each("a.txt", "haydn/A.TXT", "a.marks"))
  expect not may_hold_markings(each("a.pdf", "txt", "a/.b.txt", "~$a.txt", "a.txt~", "a.txt/b"))
  expect not may_hold_markings(each(agenda, "bars-to-discuss (conflicted copy).txt"))
}

test "an original isn't itself a copy" (path: Text) {
  expect original_of(original_of(path)) == original_of(path)
}

table Tag   | text: Str {
  syncthing | ".sync-conflict-20270107-101500-ABC"
  no_device | ".sync-conflict-20270107-101500"
  dropbox   | " (Ben (viola)'s conflicted copy 2027-01-07 (1))"
  nextcloud | " (conflicted copy 2027-01-07 101500)"
  owncloud  | "_conflict-20270107-101500"
  seafile   | " (SFConflict ben 2027-01-07-10-15-00)"
}

test "any tags, each with or without a number, lead back to the original" (
  tags: List<(Tag, u32?)>,
) {
  endings = tags.map(((tag, number)) => "{tag.text}{number.map(n => " ({n})") else ""}")
  for stem in ["h", "h (1)", "h (Emperor) (2)"] {
    expect original_of("{stem}{endings.join("")}.txt") == "{stem}.txt"
  }
}

test "nothing but a space and one number in brackets may follow a tag" {
  ending =
    each(" ()", " (a)", " (1a)", " (-1)", "(1)", " 1", " (1", "  (1)", " (1) (2)", " (1) old")
  path = "h{each(Tag.all).text}{ending}.txt"
  expect original_of(path) == path
}
