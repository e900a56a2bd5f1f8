// The decision (keep), below a dropped tempo or a file's name.
import server/scenarios { CommandResult, read_file, run_command, start_command, wait, write_file }
import ../main { with_machine }
import ./helpers {
  expect_saved_list, file_of, files_below, interrupt, list_file, listed, merge, merge_everything,
  original, original_text, with_original,
}
import ./sheet_helpers {
  dropped_80, dropped_88, no_file, no_list_line, no_value, not_shown, nothing_won, run_sheet,
  settle_by, slip_for_keep, summary, tempo_line, two_dropped,
}

const first_movement = "q/h.txt"
const second_movement = "q/op76/ii.txt"
const open_bar_5 = file_of("bar 5 / >? viola bowing: down / >? viola bowing: up")
const first_as_listed = two_dropped + file_of("># breathe") + open_bar_5
const second_as_kept = file_of("bar 10 / >viola bowing: up")
const second_as_listed = second_as_kept + file_of("># a merge dropped cello tempo: 60")

fn with_two_movements(scene: fn()) {
  with_machine(settings: ["HOME=home"], () => {
    write_file(first_movement, first_as_listed)
    write_file(second_movement, second_as_listed)
    expect merge() == CommandResult {}
    scene()
  })
}

// The sheet is the printed list. Each decision goes below the line that has those words.
fn write_sheet(decisions: [(Str, Str)]) {
  var text = ""
  for line in run_command("list q").stdout.lines() {
    text.add("{line}\n")
    for (words, decision) in decisions {
      if line.contains(words) { text.add("{decision}\n") }
    }
  }

  write_file("sheet.txt", text)
}

fn expect_movements(first: Str, second: Str) {
  expect read_file(first_movement) == first
  expect read_file(second_movement) == second
}

test "(keep) deletes just its line's remark, and is refused below a disagreement" with scenarios {
  with_two_movements(() => {
    write_sheet([("tempo: 88", "=> (keep)"), ("bar 5", "=> (keep)")])
    expect run_sheet() == summary(1, refusals: [(8, nothing_won)])
    expect_movements(
      file_of("bar 2 / >tempo: 96 / ># a merge dropped tempo: 80 / ># breathe") + open_bar_5,
      second_as_listed,
    )
    expect run_sheet() == summary(0, already: 1, refusals: [(8, nothing_won)])
  })
}

test "(keep) leaves its marking's lines as they're written, and adds none" with scenarios {
  lines = each("bar 1", "bar 1 / >? Tempo : 96", "bar 1 / >? tempo: (erased)", "bar 1 tempo 96")
  with_original(file_of("{lines} / ># a merge dropped tempo: 80"), () => {
    write_sheet([("tempo: 80", "=> (keep)")])
    expect run_sheet() == summary(1) and original_text() == file_of(lines)
  })
}

const first_as_kept = file_of("bar 2 / >tempo: 96 / ># breathe") + open_bar_5

test "(keep) below a file's name clears its dropped tempos, once" with scenarios {
  with_two_movements(() => {
    write_sheet([("h.txt", "=> (keep)")])
    expect run_sheet() == summary(1)
    expect_movements(first_as_kept, second_as_listed)
    bar_5 = file_of("h.txt / >bar 5, viola bowing: down  OR  up")
    bar_10 = file_of("op76/ii.txt / >bar 10, a merge dropped cello tempo: 60  NOW  (erased)")
    expect_saved_list("{bar_5}\n{bar_10}")

    before = files_below("")
    expect run_sheet() == summary(0, already: 1) and files_below("") == before
  })
}

test "(keep) below a name is refused if a tempo has been dropped since the sheet was copied"
    with scenarios {
  with_two_movements(() => {
    write_sheet([(".txt", "=> (keep)"), ("bar 5", "=> up")])
    write_file(first_movement, first_as_listed + file_of("># calm"))
    write_file("q/h (conflicted copy).txt", first_as_listed.replace("96", "104"))
    expect run_command("merge q --patience 0s").exit_code == 0
    open = read_file(first_movement) else panic("it was merged")
    expect open.contains("# a merge dropped tempo: 96")

    expect run_sheet() == summary(2, refusals: [(4, not_shown)])
    expect read_file(first_movement) == open.replace("  ? viola bowing: down\n  ? viola", "  viola")
    expect read_file(second_movement) == second_as_kept
  })
}

test "(keep) below a name is refused unless the dropped tempos are under that name" with scenarios {
  with_two_movements(() => {
    rest = each("", " / {dropped_80}", " / op76/ii.txt / {dropped_80} / {dropped_88}")
    expect settle_by(file_of("h.txt / => (keep){rest}")) == summary(0, refusals: [(2, not_shown)])
    expect_movements(first_as_listed, second_as_listed)
  })
}

test "(keep) clears the whole list along with other decisions, with or without a watcher"
    with scenarios {
  with_two_movements(() => {
    if each(false, true) { _ = start_command("watch q") }
    wait(1s)
    write_sheet([("h.txt", "=> (keep)"), ("op76/ii.txt", "\n  => (keep)"), ("bar 5", "=> up")])
    expect run_sheet() == summary(3)
    wait(2m)
    expect_movements(
      file_of("bar 2 / >tempo: 96 / ># breathe / bar 5 / >viola bowing: up"),
      second_as_kept,
    )
    expect_saved_list("None.\n")
  })
}

test "the saved list explains (keep), and a copy of it can take one" with scenarios {
  with_two_movements(() => {
    text = read_file(list_file) else ""
    expect text.contains("add \"=> (keep)\" below")
    write_file("q/tuesday.txt", text.replace("h.txt\n", "h.txt\n=> (keep)\n"))
    expect run_command("settle q q/tuesday.txt") == summary(1)
    expect_movements(first_as_kept, second_as_listed)
  })
}

test "a dropped tempo can be brought back while the rest are cleared" with scenarios {
  with_two_movements(() => {
    write_sheet([("h.txt", "=> (keep)"), ("tempo: 80", "=> 80")])
    expect run_sheet() == summary(2)
    expect_movements(file_of("bar 2 / >tempo: 80 / ># breathe") + open_bar_5, second_as_listed)
    expect run_sheet() == summary(0, already: 2)
  })
}

test "(keep) needs a file, and no other value goes below a file's name" with scenarios {
  with_two_movements(() => {
    write_sheet([("Bars to discuss", "=> (keep)"), ("h.txt", "=> 96"), ("op76/ii.txt", "=> keep")])
    expect run_sheet()
      == summary(0, refusals: [(2, no_file), (5, no_list_line), (11, slip_for_keep)])
    expect_movements(first_as_listed, second_as_listed)
  })
}

test "(keep) just below another decision isn't about the whole file" with scenarios {
  with_two_movements(() => {
    write_sheet([("bar 5", "=>\n=> (keep)")])
    expect run_sheet() == summary(0, refusals: [(7, no_value), (8, no_list_line)])
    expect_movements(first_as_listed, second_as_listed)
  })
}

test "(keep) is refused for a file with a copy that isn't merged yet" with scenarios {
  with_two_movements(() => {
    write_file("q/h (conflicted copy 2027-01-08).txt", file_of("bar 2 / >tempo: 104"))
    write_sheet([("h.txt", "=> (keep)"), ("op76/ii.txt", "=> (keep)")])
    expect run_sheet() == summary(1, refusals: [(4, "its file has a copy that isn't merged yet")])
    expect_movements(first_as_listed, second_as_kept)
  })
}

test "(keep) leaves a marking that has several values on the list" with scenarios {
  with_two_movements(() => {
    open = "bar 1 / >? tempo: 104 / >? tempo: 96"
    write_file(first_movement, file_of("{open} / ># a merge dropped tempo: 80"))
    dropped = ">bar 1, a merge dropped tempo: 80  NOW  104  OR  96"
    expect settle_by(file_of("h.txt / => (keep) / {tempo_line} / {dropped}")) == summary(1)
    expect_movements(file_of(open), second_as_listed)
    expect listed().starts_with(file_of("h.txt / {tempo_line}") + "\n")
  })
}

test "(keep) can be run again on a file that it leaves with nothing" with scenarios {
  with_original(file_of("# a merge dropped tempo: 80"), () => {
    write_sheet([("haydn.txt", "=> (keep)")])
    expect run_sheet() == summary(1) and original_text() == "\n"
    expect run_sheet() == summary(0, already: 1)
  })
}

test "whatever fails, (keep) clears all of a file's remarks or none, and the sheet then finishes"
    with scenarios {
  set_time_limit(120s)
  with_two_movements(() => {
    write_sheet([("h.txt", "=> (keep)")])
    simulate(() => { _ = run_sheet() })
    scenarios.power_loss()

    is_done = read_file(first_movement) == first_as_kept
    expect is_done or read_file(first_movement) == first_as_listed
    expect run_sheet() == if is_done { summary(0, already: 1) } else { summary(1) }
    expect_movements(first_as_kept, second_as_listed)
  })
}

test "a dropped tempo that's saved at any moment of (keep) stays on the list" with scenarios {
  set_time_limit(120s)
  with_original(two_dropped, () => {
    write_sheet([("haydn.txt", "=> (keep)")])
    is_saved = interrupt(run_sheet, () => {
      write_file(original, original_text() + "  # a merge dropped tempo: 72\n")
    })

    if not is_saved { return }
    merge_everything()
    expect run_sheet() == summary(0, refusals: [(4, not_shown)])
    expect listed().contains("bar 2, a merge dropped tempo: 72  NOW  96")
  })
}
