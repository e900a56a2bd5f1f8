// Files and memories that can't be read, which mustn't hold up the rest.
import file_details
import server/scenarios { CommandResult, main_host, read_file, run_command, write_file }
import ./helpers {
  agreed, anns, bens, bens_copy, cats, cats_copy, files_below, merge, merge_everything, merged,
  original, original_text, with_agreed_version, with_conflict,
}
import ./season_helpers { Season }

test "what can't be merged is left alone, and doesn't hold up the rest" with scenarios {
  with_conflict(() => {
    write_file("q/haydn (Al's conflicted copy).txt", [0xe9])
    write_file("q/dates.txt", "Monday\n")
    write_file("q/dates (conflicted copy).txt", "Tuesday\n")
    write_file("q/part (conflicted copy).pdf", bens)

    expect merge().exit_code == 1 and read_file(original) == merged
    expect files_below("q/")
        .count((path, _) => path.contains("conflicted") and not path.contains(".pencil"))
      == 3
    expect read_file("q/dates.txt") == "Monday\n"
  })
}

test "an original that isn't UTF-8 is only reported once it has a copy, and both stay"
    with scenarios {
  with_agreed_version(() => {
    latin = concat([anns, "  # caf", [0xe9]])
    write_file(original, latin)
    expect merge() == CommandResult {}

    write_file(bens_copy, bens)
    expect run_command("merge q --patience 0s").exit_code == 1
    expect scenarios.read_file_bytes(original) == latin and read_file(bens_copy) == bens
  })
}

test "a copy whose end is zeros, as after a power cut, is left alone" with scenarios {
  with_conflict(() => {
    torn = bens.replace("bar 2\n  viola fingering: 3\n", "\u{0}".repeat(27))
    write_file(bens_copy, torn)
    expect run_command("merge q --patience 0s").exit_code == 1
    expect read_file(original) == anns and read_file(bens_copy) == torn
  })
}

test "wherever either file has zeros, both are left alone, and merged once it's whole" (
  is_copy: Bool,
  from: u8,
  more: u8,
) with scenarios {
  with_conflict(() => {
    (path, whole) = if is_copy { (bens_copy, bens) } else { (original, anns) }
    start = Int(from) % whole.size
    end = min(start + 1 + Int(more), whole.size)
    write_file(path, concat([whole[..start], "\u{0}".repeat(end - start), whole[end..]]))
    before = files_below("q/haydn")
    expect run_command("merge q --patience 0s").exit_code == 1 and files_below("q/haydn") == before

    write_file(path, whole)
    merge_everything()
    expect read_file(original) == merged
  })
}

test "the original's saves are remembered while a copy is still arriving" with scenarios {
  with_agreed_version(() => {
    write_file(bens_copy, "")
    start = agreed.replace("down", "up") + "  # calm\n"
    write_file(original, start)
    expect merge().stderr.contains("it hasn't arrived in full") and read_file(bens_copy) == ""

    write_file(bens_copy, start + "  # breathe\n")
    write_file(original, start.replace("up", "hooked"))
    _ = merge()
    expect read_file(original) == start.replace("up", "hooked") + "  # breathe\n"
  })
}

test "the original's saves are remembered while a copy that can't be read is left" with scenarios {
  with_agreed_version(() => {
    write_file(cats_copy, [0xe9])
    start = agreed.replace("down", "up") + "  # calm\n"
    write_file(original, start)
    expect merge().exit_code == 1

    write_file(bens_copy, start + "  # breathe\n")
    write_file(original, start.replace("up", "hooked"))
    _ = run_command("merge q --patience 0s")
    expect read_file(original) == start.replace("up", "hooked") + "  # breathe\n"
  })
}

type StuckCopy = empty | not_utf8 | forbidden

test "a copy that's stuck makes no difference to how the others are merged" (
  stuck: StuckCopy,
  season: Season,
) with scenarios {
  set_time_limit(120s)
  with_agreed_version(() => {
    write_file("q/ravel.txt", agreed)
    _ = merge()
    match stuck {
      :empty => write_file(cats_copy, "")
      :not_utf8 => write_file(cats_copy, [0xe9])
      :forbidden => {
        write_file(cats_copy, cats)
        main_host().run_function(() => {
          file_details.chmod("q/haydn (Cat's conflicted copy).txt", 0) catch e { panic("{e}") }
        })
      }
    }

    for number, turn in season {
      start = original_text()
      for piece in ["haydn", "ravel"] {
        if turn.theirs is some(change) {
          write_file("q/{piece} (conflicted copy).txt", change.made_in(start, "ben {number}"))
        }

        write_file("q/{piece}.txt", turn.ours.made_in(start, "ann {number}"))
      }

      _ = run_command("merge q --patience 0s")
      expect read_file(original) == read_file("q/ravel.txt")
    }
  })
}

test "damaged memory stops a merge, and the message says what to do" with scenarios {
  with_conflict(() => {
    for path in files_below("home/").keys() { write_file(path, "damaged") }
    result = merge()
    expect result.exit_code == 1 and result.stderr.contains("remove home/.local/state/pencil/")
    expect read_file(original) == anns and read_file(bens_copy) == bens
  })
}

test "damaged memory is reported before there's a conflict" with scenarios {
  with_agreed_version(() => {
    for path in files_below("home/").keys() { write_file(path, "damaged") }
    result = merge()
    expect result.exit_code == 1 and result.stderr.contains("can't remember haydn.txt")
  })
}

test "damage that the memory doesn't notice isn't written into the score" with scenarios {
  with_agreed_version(() => {
    write_file(original, anns)
    _ = merge()
    for path, saved in files_below("home/") { write_file(path, saved.replace("up", "uq")) }
    for _ in 0..2 {
      write_file(bens_copy, bens)
      expect run_command("merge q --patience 0s").exit_code == 0 and read_file(original) == merged
    }
  })
}
