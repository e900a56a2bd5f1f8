// Memories that the first build of pencil saved.
import server/scenarios { read_file, write_file }
import ./helpers {
  bens_copy, cats_copy, expect_no_change_from, files_below, merge, merge_everything, original,
  with_agreed_version,
}

// A legacy pencil saved this once it had merged the copy below, and the tempo was settled as 96.
const legacy_settled: [u8] = embed "../legacy_memories/settled.bin"

test "a copy that was merged before its headings were known is still a repeat" with scenarios {
  with_agreed_version(() => {
    ending = "  # a\n  # b\n  # c\nbar 40 (coda)\n  viola bowing: up\n"
    settled = "bar 1\n  cello bowing: up\n  tempo: 96\n{ending}"
    for path in files_below("home/").keys() { write_file(path, legacy_settled) }
    write_file(original, settled)

    for _ in 0..2 {
      write_file(bens_copy, "bar 1\n  cello bowing: down\n  tempo: 104\n{ending}")
      expect merge().stderr.contains("was merged before")
      expect read_file(original) == settled and read_file(bens_copy) is none
    }
  })
}

test "such a copy changes nothing even if it has since come under another name" with scenarios {
  with_agreed_version(() => {
    ending = "  # a\n  # b\n  # c\nbar 40 (coda)\n  viola bowing: up\n"
    theirs = "bar 1\n  cello bowing: down\n  tempo: 104\n{ending}"
    for path in files_below("home/").keys() { write_file(path, legacy_settled) }
    write_file(cats_copy, theirs)
    for _ in 0..2 {
      write_file(original, "bar 1\n  cello bowing: up\n  tempo: 96\n{ending}")
      merge_everything()
    }

    expect_no_change_from(bens_copy, theirs)
  })
}
