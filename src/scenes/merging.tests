// Merging a copy: which files are paired, and how the merged score is written.
import file_details
import io
import server/scenarios { CommandResult, main_host, read_file, run_command, write_file }
import ../main { with_machine }
import ./helpers {
  anns, bens, bens_copy, file_of, files_below, is_put_away, list_of, listed, merge, merged, opening,
  original, original_text, save_and_merge, slow_and_down, with_agreed_version, with_conflict,
  with_merge_of, with_original,
}
import ./sheet_helpers { settle_by, summary }

test "a conflict copy is merged, and both files are put away" with scenarios {
  with_conflict(() => {
    expect merge()
      == CommandResult { stderr: "merged \"haydn (Ben's conflicted copy).txt\" into haydn.txt\n" }
    expect read_file(original) == merged and read_file(bens_copy) is none
    expect is_put_away(anns) and is_put_away(bens)
  })
}

test "copies that were there before the first run keep all their markings" with scenarios {
  with_machine(() => {
    write_file("q/sub/a.txt", "bar 1\n  a: 1\n  b: 1\n  c: 1\n")
    write_file("q/sub/a (conflicted copy 1).txt", "bar 1\na: 1\nb: 1\nd: 1\n")
    write_file("q/sub/a (conflicted copy 2).txt", "bar 1\na: 1\nb: 1\ne: 1\n")
    expect run_command("merge q --memory m --patience 0s").exit_code == 0
    expect read_file("q/sub/a.txt") == "bar 1\n  a: 1\n  b: 1\n  c: 1\n  d: 1\n  e: 1\n"
  })
}

test "a copy with a number after its tag is merged" with scenarios {
  path = each(
    "q/haydn (conflicted copy 2027-01-07) (1).txt",
    "q/haydn.sync-conflict-20270107-101500-ABC (2).txt",
  )
  with_original(slow_and_down, () => {
    write_file(original, slow_and_down.replace("80", "96"))
    save_and_merge(path, slow_and_down.replace("80", "104"))
    expect is_put_away(slow_and_down.replace("80", "104"))
    expect listed() == list_of(["bar 1, tempo: 104  OR  96"])
  })
}

test "a file with a number and no tag is a score of its own" with scenarios {
  with_agreed_version(() => {
    write_file(original, anns)
    write_file("q/haydn (1).txt", bens)
    expect run_command("merge q --patience 0s") == CommandResult {} and listed() == "None.\n"
    expect read_file(original) == anns and read_file("q/haydn (1).txt") == bens
  })
}

test "hidden folders and symbolic links are ignored" with scenarios {
  start = file_of("bar 1 / >x: 1")
  with_original(start, () => {
    hidden = file_of("bar 1 / >tempo: 80 / >tempo: 96")
    write_file("q/.old/a.txt", hidden)
    main_host().run_function(() => {
      {
        file_details.make_symlink(".old/a.txt", "q/link.txt")
        file_details.make_symlink(".old/a.txt", "q/haydn (Ben's conflicted copy).txt")
      } catch e {
        panic("{e}")
      }
    })

    expect run_command("merge q --patience 0s") == CommandResult {}
    expect original_text() == start and listed() == "None.\n"
    linked = main_host().run_function(() => {
      io.read_text("q/haydn (Ben's conflicted copy).txt") catch e { panic("{e}") }
    })

    expect linked == hidden
  })
}

test "a copy is left alone until it or its original has a bar" with scenarios {
  with_original("Monday\n", () => {
    write_file(bens_copy, "Tuesday\n")
    result = run_command("merge q --patience 0s")
    expect result.exit_code == 0 and result.stderr.contains("it has no bars, so it's left alone")
    expect listed() == "Not merged yet: haydn (Ben's conflicted copy).txt\n"

    save_and_merge(bens_copy, file_of("Tuesday / bar 1 / >x: 1"))
    expect original_text() == file_of("Monday / Tuesday / bar 1 / >x: 1") and listed() == "None.\n"
  })
}

test "a score that's renamed starts afresh" with scenarios {
  (stem, expected) = each(
    ("q/g", file_of("bar 1 / >? a: 1 / >? a: 2 / >? b: 1 / >? b: 2")),
    ("q/haydn", file_of("bar 1 / >a: 2 / >b: 2")),
  )
  with_original(file_of("bar 1 / >a: 1 / >b: 1"), () => {
    scenarios.remove_file(original)
    write_file("{stem}.txt", file_of("bar 1 / >a: 2 / >b: 1"))
    write_file("{stem} (conflicted copy).txt", file_of("bar 1 / >a: 1 / >b: 2"))
    expect run_command("merge q --patience 0s").exit_code == 0
      and read_file("{stem}.txt") == expected
  })
}

test "the same bowing in two new bars is kept in both, however they're headed" with scenarios {
  (first, second) = each(
    ("bar 12 (letter A)", "bar 40 (coda)"),
    ("bar 12: letter A", "bar 40: coda"),
    ("bar12", "bar40"),
    ("bars 12 - 15", "bars 20 - 22"),
  )
  (ours, theirs) = ("{first}\n  viola bowing: up\n", "{second}\n  viola bowing: up\n")
  with_merge_of(opening + ours, opening + theirs, () => {
    expect read_file(original) == opening + ours + theirs
    expect listed() == "None.\n"
  })
}

test "a coda's tempo doesn't disagree with the bar before it" with scenarios {
  with_agreed_version(() => {
    write_file(original, "bar 1\n  tempo: 80\nbar 40 (coda)\n  tempo: 60\n")
    expect listed() == "None.\n"
  })
}

test "two tempos under different spellings of a heading are listed, and each has a line"
    with scenarios {
  (ours, theirs, heading, bar) = each(
    ("bars 12-15\n  tempo: 96\n", "bars 12 – 15\n  tempo: 104\n", "bars 12-15", "12-15"),
    ("bar 12.\n  tempo: 96\n", "bar 12\n  tempo: 104\n", "bar 12.", "12"),
    ("bar 12: tempo 96\n", "bar 12\n  tempo: 104\n", "bar 12", "12"),
  )
  with_merge_of(opening + ours, opening + theirs, () => {
    expect read_file(original) == "{opening}{heading}\n  ? tempo: 104\n  ? tempo: 96\n"
    expect listed() == "haydn.txt\n  bar {bar}, tempo: 104  OR  96\n"
  })
}

test "the words in the copy's heading go below the original's heading, once" with scenarios {
  ours = opening + "bar 40 (coda)\n  viola bowing: up\n"
  theirs = opening + "bar 40 (letter F)\n  cello bowing: up\n"
  with_merge_of(ours, theirs, () => {
    expect read_file(original) == ours + "  (letter F)\n  cello bowing: up\n"
    expect listed() == "None.\n"

    before = files_below("q/")
    write_file(bens_copy, theirs)
    expect merge().stderr.contains("was merged before") and files_below("q/") == before
  })
}

test "an indented remark about another bar begins no bar" with scenarios {
  ours = opening + "  viola fingering: 3\n"
  (above, below) =
    each(("", "  bar 12 is the same\n  viola bowing: up\n"), ("  bar 12 needs work\n", ""))
  with_merge_of(ours, above + opening + below, () => {
    expect read_file(original) == above + ours + below
  })
}

test "a merge leaves a link and a time as they were written" with scenarios {
  with_original(file_of("bar 1 / >x: 1"), () => {
    added = ">https://example.org/take2 / >listen at 3:45"
    save_and_merge(original, file_of("bar 1 / >x: 2"))
    save_and_merge(bens_copy, file_of("bar 1 / >x: 1 / {added}"))
    expect original_text() == file_of("bar 1 / >x: 2 / {added}")
  })
}

test "a time gains and loses its question mark, and is never given a space" with scenarios {
  with_original(file_of("bar 1 / >x: 1"), () => {
    save_and_merge(original, file_of("bar 1 / >x: 1 / >listen at 3:50"))
    save_and_merge(bens_copy, file_of("bar 1 / >x: 1 / >listen at 3:45"))
    expect original_text() == file_of("bar 1 / >x: 1 / >? listen at 3:45 / >? listen at 3:50")
    expect listed() == list_of(["bar 1, listen at 3: 45  OR  50"])

    seconds = each("45", "55")
    expect settle_by(file_of("haydn.txt / >bar 1, listen at 3: 45  OR  50 / => {seconds}"))
      == summary(1)
    expect original_text() == file_of("bar 1 / >x: 1 / >listen at 3:{seconds}")
  })
}

test "an erasure is spaced like its marking, but a dropped tempo's remark always has a space"
    with scenarios {
  with_original(file_of("bar 1 / >tempo:80 / >bowing:down / >x: 1"), () => {
    write_file(original, file_of("bar 1 / >tempo:80 / >bowing:up / >x: 1"))
    save_and_merge(bens_copy, file_of("bar 1 / >tempo:96 / >x: 1"))
    bowings = ">? bowing:(erased) / >? bowing:up"
    expect original_text()
      == file_of("bar 1 / >tempo:96 / {bowings} / >x: 1 / ># a merge dropped tempo: 80")
    expect listed()
      == list_of(["bar 1, bowing: (erased)  OR  up", "bar 1, a merge dropped tempo: 80  NOW  96"])
  })
}
