// The command line. The other tests that run the real main are in scenes/, a file for each subject.
import server/scenarios { CommandResult, read_file, run_command, start_command, wait, write_file }
import ./scenes/helpers {
  anns, bens, bens_copy, cats_copy, expect_no_change_from, expect_saved_list, fast_and_hooked,
  file_of, file_operations, files_below, interrupt, is_put_away, list_file, list_heading, list_of,
  listed, merge, merge_everything, merged, opening, original, original_text, save_and_merge,
  slow_and_down, walking_and_up, with_agreed_version, with_conflict, with_merge_of, with_original,
  with_two_disagreements,
}
import ./scenes/season_helpers { Marking }
import ./scenes/sheet_helpers {
  as_decided, bowing_line, contradicted, dropped_80, dropped_88,
  expect_settlement_to_meet_one_by_hand, no_file, no_list_line, no_value, not_shown, nothing_won,
  out_of_date, run_sheet, settle_by, slip_for_erased, slip_for_keep, summary, tempo_line,
  third_tempo, two_dropped, usual_sheet,
}

// Runs a scene on a new machine that has pencil. Each file is a path and its contents.
pub fn with_machine(settings: [Str] = [], files: [(Str, [u8])] = [], scene: fn()) {
  scenarios.run(main, autostart: false, settings: settings, files: files, scene)
}

test "a conflict copy is merged, and both files are put away" with scenarios {
  with_conflict(() => {
    expect merge()
      == CommandResult { stderr: "merged \"haydn (Ben's conflicted copy).txt\" into haydn.txt\n" }
    expect read_file(original) == merged and read_file(bens_copy) is none
    expect is_put_away(anns) and is_put_away(bens)
  })
}

test "copies that were there before the first run keep all their markings" with scenarios {
  with_machine(() => {
    write_file("q/sub/a.txt", "bar 1\n  a: 1\n  b: 1\n  c: 1\n")
    write_file("q/sub/a (conflicted copy 1).txt", "bar 1\na: 1\nb: 1\nd: 1\n")
    write_file("q/sub/a (conflicted copy 2).txt", "bar 1\na: 1\nb: 1\ne: 1\n")
    expect run_command("merge q --memory m --patience 0s").exit_code == 0
    expect read_file("q/sub/a.txt") == "bar 1\n  a: 1\n  b: 1\n  c: 1\n  d: 1\n  e: 1\n"
  })
}

test "a wrong command line or a missing folder is reported" with scenarios {
  with_agreed_version(() => {
    expect run_command("merge").exit_code == 2
    expect run_command("merge nowhere")
      == CommandResult { exit_code: 1, stderr: "pencil: \"nowhere\": no such file or folder\n" }
  })
}

test "the same bowing in two new bars is kept in both, however they're headed" with scenarios {
  (first, second) = each(
    ("bar 12 (letter A)", "bar 40 (coda)"),
    ("bar 12: letter A", "bar 40: coda"),
    ("bar12", "bar40"),
    ("bars 12 - 15", "bars 20 - 22"),
  )
  (ours, theirs) = ("{first}\n  viola bowing: up\n", "{second}\n  viola bowing: up\n")
  with_merge_of(opening + ours, opening + theirs, () => {
    expect read_file(original) == opening + ours + theirs
    expect listed() == "None.\n"
  })
}

test "a coda's tempo doesn't disagree with the bar before it" with scenarios {
  with_agreed_version(() => {
    write_file(original, "bar 1\n  tempo: 80\nbar 40 (coda)\n  tempo: 60\n")
    expect listed() == "None.\n"
  })
}

test "two tempos under different spellings of a heading are listed, and each has a line"
    with scenarios {
  (ours, theirs, heading, bar) = each(
    ("bars 12-15\n  tempo: 96\n", "bars 12 – 15\n  tempo: 104\n", "bars 12-15", "12-15"),
    ("bar 12.\n  tempo: 96\n", "bar 12\n  tempo: 104\n", "bar 12.", "12"),
    ("bar 12: tempo 96\n", "bar 12\n  tempo: 104\n", "bar 12", "12"),
  )
  with_merge_of(opening + ours, opening + theirs, () => {
    expect read_file(original) == "{opening}{heading}\n  ? tempo: 104\n  ? tempo: 96\n"
    expect listed() == "haydn.txt\n  bar {bar}, tempo: 104  OR  96\n"
  })
}

test "the words in the copy's heading go below the original's heading, once" with scenarios {
  ours = opening + "bar 40 (coda)\n  viola bowing: up\n"
  theirs = opening + "bar 40 (letter F)\n  cello bowing: up\n"
  with_merge_of(ours, theirs, () => {
    expect read_file(original) == ours + "  (letter F)\n  cello bowing: up\n"
    expect listed() == "None.\n"

    before = files_below("q/")
    write_file(bens_copy, theirs)
    expect merge().stderr.contains("was merged before") and files_below("q/") == before
  })
}

test "an indented remark about another bar begins no bar" with scenarios {
  ours = opening + "  viola fingering: 3\n"
  (above, below) =
    each(("", "  bar 12 is the same\n  viola bowing: up\n"), ("  bar 12 needs work\n", ""))
  with_merge_of(ours, above + opening + below, () => {
    expect read_file(original) == above + ours + below
  })
}

test "a copy with a number after its tag is merged" with scenarios {
  path = each(
    "q/haydn (conflicted copy 2027-01-07) (1).txt",
    "q/haydn.sync-conflict-20270107-101500-ABC (2).txt",
  )
  with_original(slow_and_down, () => {
    write_file(original, slow_and_down.replace("80", "96"))
    save_and_merge(path, slow_and_down.replace("80", "104"))
    expect is_put_away(slow_and_down.replace("80", "104"))
    expect listed() == list_of(["bar 1, tempo: 104  OR  96"])
  })
}

test "a file with a number and no tag is a score of its own" with scenarios {
  with_agreed_version(() => {
    write_file(original, anns)
    write_file("q/haydn (1).txt", bens)
    expect run_command("merge q --patience 0s") == CommandResult {} and listed() == "None.\n"
    expect read_file(original) == anns and read_file("q/haydn (1).txt") == bens
  })
}

test "a sheet is carried out once, with or without a watcher, and its old text is kept"
    with scenarios {
  with_two_disagreements(() => {
    is_watched = each(false, true)
    if is_watched { _ = start_command("watch q --patience 0s") }
    wait(1s)
    (open, began) = (original_text(), Clock.monotonic())
    expect settle_by(usual_sheet) == summary(2) and Clock.monotonic() - began < 10s
    expect original_text() == as_decided and is_put_away(open)
    expect_saved_list("None.\n")

    before = files_below("")
    expect run_sheet() == summary(0, already: 2) and files_below("") == before
    write_file(bens_copy, fast_and_hooked)
    wait(2s)
    expect merge().exit_code == if is_watched { 1 } else { 0 }
    expect original_text() == as_decided and read_file(bens_copy) is none

    write_file(cats_copy, as_decided + file_of("># calm"))
    if is_watched { wait(2s) } else { merge_everything() }
    expect original_text() == as_decided + file_of("># calm")
  })
}

test "a sheet can be the whole saved list, from Windows, in the shared folder" with scenarios {
  with_two_disagreements(() => {
    text = (read_file(list_file) else "")
      .replace("OR  96\n", "OR  96\n=> 100\n")
      .replace("OR  up\n", "OR  up\n=> up\n")
      .replace("\n", "\r\n")
    expect text.contains("pencil settle FOLDER SHEET")
    write_file("q/tuesday.txt", text)
    expect run_command("settle q q/tuesday.txt") == summary(2)
    expect original_text() == as_decided and read_file("q/tuesday.txt") == text
    expect_saved_list("None.\n")
  })
}

test "a sheet that can't be read, has no decisions or is the saved list changes nothing"
    with scenarios {
  with_two_disagreements(() => {
    write_file("blank.txt", read_file(list_file) else "")
    write_file("latin.txt", concat([usual_sheet, [0xe9]]))
    write_file("torn.txt", "{usual_sheet.trim_end()}\u{0}\n")
    write_file(list_file, list_heading + usual_sheet)
    before = files_below("")

    path = each(
      "missing.txt",
      "q",
      "blank.txt",
      "latin.txt",
      "torn.txt",
      list_file,
      "q/./bars-to-discuss.txt",
    )
    result = run_command("settle q {path}")
    expect result.exit_code == 1 and result.stdout == "" and result.stderr.starts_with("pencil: ")
    expect files_below("") == before
  })
}

test "deciding a dropped tempo deletes its remark, and no other" with scenarios {
  with_original(two_dropped, () => {
    (value, added) = each(("(erased)", ""), ("60", " / >cello tempo: 60"))
    second = "bar 10 / >viola bowing: up"
    write_file("q/op76/ii.txt", file_of("{second} / ># a merge dropped cello tempo: 60"))
    cello = "op76/ii.txt / >bar 10, a merge dropped cello tempo: 60  NOW  (erased) / => {value}"
    expect settle_by(file_of("haydn.txt / {dropped_80} / => 80 / {dropped_88} / {cello}"))
      == summary(2)
    expect original_text() == file_of("bar 2 / >tempo: 80 / ># a merge dropped tempo: 88")
    expect read_file("q/op76/ii.txt") == file_of(second + added)
    expect_saved_list(list_of(["bar 2, a merge dropped tempo: 88  NOW  80"]))
  })
}

test "a bar's tempos keep their signs until they're decided alike" with scenarios {
  bowings = ">? viola bowing: (erased) / >? viola bowing: up"
  with_original(
    file_of("bar 3 (coda) / >? Cello Tempo: 60 / >? tempo: 72 / {bowings} / ># breathe"),
    () => {
      tempos = "haydn.txt / >bar 3, cello tempo: 60 / => 66 / >bar 3, tempo: 72"
      bowing = ">bar 3, viola bowing: (erased)  OR  up / => (erased)"
      if each(true, false) {
        expect settle_by(file_of("{tempos} / => 66 / {bowing}")) == summary(3)
        expect original_text()
          == file_of("bar 3 (coda) / >Cello Tempo: 66 / >tempo: 66 / ># breathe")
      } else {
        expect settle_by(file_of("{tempos} / {bowing}")) == summary(2)
        expect original_text()
          == file_of("bar 3 (coda) / >? Cello Tempo: 66 / >? tempo: 72 / ># breathe")
        expect_saved_list(list_of(["bar 3, cello tempo: 66", "bar 3, tempo: 72"]))
      }
    },
  )
}

test "a decision is refused if its marking has gained a value, and the rest go ahead"
    with scenarios {
  with_two_disagreements(() => {
    save_and_merge(cats_copy, third_tempo)
    expect settle_by(usual_sheet) == summary(1, refusals: [(3, out_of_date)])
    expect original_text()
      == file_of("bar 1 / >? tempo: 104 / >? tempo: 112 / >? tempo: 96 / >cello bowing: up")
  })
}

test "a file with a copy that isn't merged yet isn't settled, even if the copy was being held"
    with scenarios {
  with_two_disagreements(() => {
    open = original_text()
    write_file(each(cats_copy, "q/.pencil/holding/00-11/haydn.txt"), third_tempo)
    reason = "its file has a copy that isn't merged yet"
    expect settle_by(usual_sheet) == summary(0, refusals: [(3, reason), (5, reason)])
    expect original_text() == open
      and files_below("q/haydn (").values() == [third_tempo.into_bytes()]
    expect (read_file(list_file) else "").contains("Not merged yet")
  })
}

test "two decisions on one marking have to agree" with scenarios {
  with_original(two_dropped, () => {
    second = "{each("", "haydn.txt / ")}{dropped_88} / => 96"
    expect settle_by(file_of("haydn.txt / {dropped_80} / => 80 / {second}"))
      == summary(0, refusals: [(3, contradicted), (4 + second.count(" / "), contradicted)])
    expect original_text() == two_dropped

    expect settle_by(file_of("haydn.txt / {dropped_80} / => 96 / {second}")) == summary(2)
    expect original_text() == file_of("bar 2 / >tempo: 96")
  })
}

test "a decision needs a value, a list line and a file in the folder" with scenarios {
  with_two_disagreements(() => {
    (name, path) = each(("../haydn.txt", "haydn.txt"), (".h.txt", "q/.h.txt"), ("h.md", "q/h.md"))
    open = original_text()
    write_file(path, open)
    inside = "=> 90 / haydn.txt / {tempo_line} / => / {bowing_line} / => up => down"
    expect settle_by(file_of("{inside} / {name} / {tempo_line} / => 96"))
      == summary(1, refusals: [(1, no_list_line), (4, no_value), (9, no_file)])
    expect original_text()
      == file_of("bar 1 / >? tempo: 104 / >? tempo: 96") + "  cello bowing: up => down\n"
    expect read_file(path) == open
  })
}

test "a settlement is remembered, so it isn't taken for a repeat if it loses a conflict"
    with scenarios {
  with_two_disagreements(() => {
    expect settle_by(file_of("haydn.txt / {tempo_line} / => 104 / {bowing_line} / => hooked"))
      == summary(2)
    expect_settlement_to_meet_one_by_hand(each(original, cats_copy))
  })
}

test "a file that can't be settled is left alone, and doesn't hold up the rest" with scenarios {
  with_two_disagreements(() => {
    reason = each("UTF-8", "hasn't arrived", "memory is damaged")
    match reason {
      "UTF-8" => write_file(original, concat([original_text(), [0xe9]]))
      "hasn't arrived" => write_file(original, "")
      else => for path in files_below("home/").keys() { write_file(path, "damaged") }
    }

    before = files_below(original)
    write_file("q/ravel.txt", two_dropped)
    result = settle_by(usual_sheet + file_of("ravel.txt / {dropped_80} / => 80"))
    expect result.exit_code == 1 and result.stdout == "1 settled, 0 already settled, 2 refused\n"
    expect result.stderr.count(reason) == 2 and files_below(original) == before
  })
}

test "a sheet that's also a score doesn't settle itself" with scenarios {
  with_agreed_version(() => {
    text = two_dropped + file_of("haydn.txt / {dropped_80} / => 80")
    write_file(original, text)
    expect run_command("settle q {original}")
      == summary(0, refusals: [(7, "its file is the sheet itself")])
    expect original_text() == text
  })
}

test "names are matched as they're printed, and a file may be left with nothing" with scenarios {
  with_agreed_version(() => {
    write_file("q/a\u{200f}.txt", "# a merge dropped \u{200f} tempo: 80\n")
    write_file("sheet.txt", listed() + "=> (erased)\n")
    expect run_sheet() == summary(1) and listed() == "None.\n"
    expect run_sheet() == summary(0, already: 1)
  })
}

test "settling doesn't overwrite a player's own file with the list, and says so" with scenarios {
  with_two_disagreements(() => {
    write_file(list_file, "my notes")
    result = settle_by(usual_sheet)
    expect result.exit_code == 1 and result.stdout == summary(2).stdout
    expect result.stderr.contains("can't write the list") and read_file(list_file) == "my notes"
  })
}

const two_file_sheet = file_of(
  "haydn.txt / {tempo_line} / => 104 / {bowing_line} / => hooked / op76/ii.txt / {dropped_80} / => 80 / {dropped_88} / => 80"
)

// Checks what's left after `stopped_run` has begun on a sheet for two files.
fn check_stopped_settlement(stopped_run: fn()) {
  with_two_disagreements(() => {
    (open, second, slow) = (original_text(), "q/op76/ii.txt", file_of("bar 2 / >tempo: 80"))
    write_file(second, two_dropped)
    write_file("sheet.txt", two_file_sheet)
    stopped_run()

    is_done = [original_text() == fast_and_hooked, read_file(second) == slow]
    expect is_done[0] or original_text() == open
    expect is_done[1] or read_file(second) == two_dropped

    already = 2 * is_done.count(done => done)
    expect run_sheet() == summary(4 - already, already)
    scenarios.power_loss()
    expect original_text() == fast_and_hooked and read_file(second) == slow
    expect is_put_away(open) and is_put_away(two_dropped)
    expect files_below("q/.pencil/holding").is_empty()
    expect_saved_list("None.\n")
    expect_settlement_to_meet_one_by_hand(original)
    expect_no_change_from(bens_copy, fast_and_hooked)
  })
}

test "whatever fails, a score has all its decisions or none, and the sheet then finishes"
    with scenarios {
  set_time_limit(120s)
  check_stopped_settlement(() => {
    simulate(() => { _ = run_sheet() })
    scenarios.power_loss()
  })
}

test "a sheet that follows a killed one finishes its work, and remembers it" with scenarios {
  set_time_limit(120s)
  check_stopped_settlement(() => {
    _ = interrupt(run_sheet, () => scenarios.kill(), operations: 2 * file_operations)
  })
}

test "a value and a remark that are saved at any moment of settling aren't lost" with scenarios {
  set_time_limit(120s)
  with_two_disagreements(() => {
    write_file("sheet.txt", usual_sheet)
    is_saved = interrupt(run_sheet, () => {
      write_file(original, original_text() + "  cello bowing: slurred\n  # calm\n")
    })

    is_rescued = files_below("q/haydn (").size == 1
    merge_everything()
    if is_rescued {
      // The save came back as a copy that still has the disagreements, so it reopens them.
      expect original_text().contains("# calm")
        and listed() == list_of([
          "bar 1, tempo: 100  OR  104  OR  96",
          "bar 1, cello bowing: hooked  OR  slurred  OR  up",
        ])
    } else if is_saved {
      expect Marking.bowing.has_value("slurred") and original_text().contains("# calm")
      expect run_sheet().stderr == "line 5 is refused: {out_of_date}\n"
      expect Marking.bowing.has_value("slurred") and Marking.tempo.has_value("100")
    } else {
      expect original_text() == as_decided
    }
  })
}

test "a copy that the watcher gets at any moment of settling keeps its tempo and its receipt"
    with scenarios {
  set_time_limit(120s)
  with_two_disagreements(() => {
    write_file("sheet.txt", usual_sheet)
    watching = start_command("watch q --patience 0s")
    wait(2s)
    if not interrupt(run_sheet, () => write_file(cats_copy, third_tempo)) { return }

    wait(5s)
    expect Marking.tempo.has_value("112") and watching.exit_code() is none
    write_file(original, as_decided)
    write_file(cats_copy, third_tempo)
    wait(5s)
    expect original_text() == as_decided and read_file(cats_copy) is none
  })
}

test "a sheet and a merge, or two sheets, act as if one ran after the other" with scenarios {
  set_time_limit(120s)
  with_two_disagreements(() => {
    write_file("sheet.txt", usual_sheet)
    write_file("other.txt", usual_sheet.replace("100", "88"))
    (settling, merging) = ("settle q sheet.txt", "merge q --patience 0s")
    (first, second) =
      each((settling, merging), (merging, settling), (settling, "settle q other.txt"))
    if [first, second].has(merging) { write_file(cats_copy, third_tempo) }
    scenarios.check_concurrent(first, second, reads: ["list q"])
  })
}

test "wherever its merge was killed, a copy that comes again doesn't undo a settlement"
    with scenarios {
  set_time_limit(120s)
  with_original(slow_and_down, () => {
    write_file(original, walking_and_up)
    write_file(bens_copy, fast_and_hooked)
    wait(3m)
    _ = interrupt(merge, () => scenarios.kill())
    if original_text() == walking_and_up { merge_everything() }

    // A player sees that it's merged, and tidies it away before pencil can.
    if read_file(bens_copy) is not none { scenarios.remove_file(bens_copy) }
    expect settle_by(usual_sheet) == summary(2)
    expect_no_change_from(bens_copy, fast_and_hooked)
  })
}

const first_movement = "q/h.txt"
const second_movement = "q/op76/ii.txt"
const open_bar_5 = file_of("bar 5 / >? viola bowing: down / >? viola bowing: up")
const first_as_listed = two_dropped + file_of("># breathe") + open_bar_5
const second_as_kept = file_of("bar 10 / >viola bowing: up")
const second_as_listed = second_as_kept + file_of("># a merge dropped cello tempo: 60")

fn with_two_movements(scene: fn()) {
  with_machine(settings: ["HOME=home"], () => {
    write_file(first_movement, first_as_listed)
    write_file(second_movement, second_as_listed)
    expect merge() == CommandResult {}
    scene()
  })
}

// The sheet is the printed list. Each decision goes below the line that has those words.
fn write_sheet(decisions: [(Str, Str)]) {
  var text = ""
  for line in run_command("list q").stdout.lines() {
    text.add("{line}\n")
    for (words, decision) in decisions {
      if line.contains(words) { text.add("{decision}\n") }
    }
  }

  write_file("sheet.txt", text)
}

fn expect_movements(first: Str, second: Str) {
  expect read_file(first_movement) == first
  expect read_file(second_movement) == second
}

test "(keep) deletes just its line's remark, and is refused below a disagreement" with scenarios {
  with_two_movements(() => {
    write_sheet([("tempo: 88", "=> (keep)"), ("bar 5", "=> (keep)")])
    expect run_sheet() == summary(1, refusals: [(8, nothing_won)])
    expect_movements(
      file_of("bar 2 / >tempo: 96 / ># a merge dropped tempo: 80 / ># breathe") + open_bar_5,
      second_as_listed,
    )
    expect run_sheet() == summary(0, already: 1, refusals: [(8, nothing_won)])
  })
}

test "(keep) leaves its marking's lines as they're written, and adds none" with scenarios {
  lines = each("bar 1", "bar 1 / >? Tempo : 96", "bar 1 / >? tempo: (erased)", "bar 1 tempo 96")
  with_original(file_of("{lines} / ># a merge dropped tempo: 80"), () => {
    write_sheet([("tempo: 80", "=> (keep)")])
    expect run_sheet() == summary(1) and original_text() == file_of(lines)
  })
}

const first_as_kept = file_of("bar 2 / >tempo: 96 / ># breathe") + open_bar_5

test "(keep) below a file's name clears its dropped tempos, once" with scenarios {
  with_two_movements(() => {
    write_sheet([("h.txt", "=> (keep)")])
    expect run_sheet() == summary(1)
    expect_movements(first_as_kept, second_as_listed)
    bar_5 = file_of("h.txt / >bar 5, viola bowing: down  OR  up")
    bar_10 = file_of("op76/ii.txt / >bar 10, a merge dropped cello tempo: 60  NOW  (erased)")
    expect_saved_list("{bar_5}\n{bar_10}")

    before = files_below("")
    expect run_sheet() == summary(0, already: 1) and files_below("") == before
  })
}

test "(keep) below a name is refused if a tempo has been dropped since the sheet was copied"
    with scenarios {
  with_two_movements(() => {
    write_sheet([(".txt", "=> (keep)"), ("bar 5", "=> up")])
    write_file(first_movement, first_as_listed + file_of("># calm"))
    write_file("q/h (conflicted copy).txt", first_as_listed.replace("96", "104"))
    expect run_command("merge q --patience 0s").exit_code == 0
    open = read_file(first_movement) else panic("it was merged")
    expect open.contains("# a merge dropped tempo: 96")

    expect run_sheet() == summary(2, refusals: [(4, not_shown)])
    expect read_file(first_movement) == open.replace("  ? viola bowing: down\n  ? viola", "  viola")
    expect read_file(second_movement) == second_as_kept
  })
}

test "(keep) below a name is refused unless the dropped tempos are under that name" with scenarios {
  with_two_movements(() => {
    rest = each("", " / {dropped_80}", " / op76/ii.txt / {dropped_80} / {dropped_88}")
    expect settle_by(file_of("h.txt / => (keep){rest}")) == summary(0, refusals: [(2, not_shown)])
    expect_movements(first_as_listed, second_as_listed)
  })
}

test "(keep) clears the whole list along with other decisions, with or without a watcher"
    with scenarios {
  with_two_movements(() => {
    if each(false, true) { _ = start_command("watch q") }
    wait(1s)
    write_sheet([("h.txt", "=> (keep)"), ("op76/ii.txt", "\n  => (keep)"), ("bar 5", "=> up")])
    expect run_sheet() == summary(3)
    wait(2m)
    expect_movements(
      file_of("bar 2 / >tempo: 96 / ># breathe / bar 5 / >viola bowing: up"),
      second_as_kept,
    )
    expect_saved_list("None.\n")
  })
}

test "the saved list explains (keep), and a copy of it can take one" with scenarios {
  with_two_movements(() => {
    text = read_file(list_file) else ""
    expect text.contains("add \"=> (keep)\" below")
    write_file("q/tuesday.txt", text.replace("h.txt\n", "h.txt\n=> (keep)\n"))
    expect run_command("settle q q/tuesday.txt") == summary(1)
    expect_movements(first_as_kept, second_as_listed)
  })
}

test "a dropped tempo can be brought back while the rest are cleared" with scenarios {
  with_two_movements(() => {
    write_sheet([("h.txt", "=> (keep)"), ("tempo: 80", "=> 80")])
    expect run_sheet() == summary(2)
    expect_movements(file_of("bar 2 / >tempo: 80 / ># breathe") + open_bar_5, second_as_listed)
    expect run_sheet() == summary(0, already: 2)
  })
}

test "(keep) needs a file, and no other value goes below a file's name" with scenarios {
  with_two_movements(() => {
    write_sheet([("Bars to discuss", "=> (keep)"), ("h.txt", "=> 96"), ("op76/ii.txt", "=> keep")])
    expect run_sheet()
      == summary(0, refusals: [(2, no_file), (5, no_list_line), (11, slip_for_keep)])
    expect_movements(first_as_listed, second_as_listed)
  })
}

test "(keep) just below another decision isn't about the whole file" with scenarios {
  with_two_movements(() => {
    write_sheet([("bar 5", "=>\n=> (keep)")])
    expect run_sheet() == summary(0, refusals: [(7, no_value), (8, no_list_line)])
    expect_movements(first_as_listed, second_as_listed)
  })
}

test "(keep) is refused for a file with a copy that isn't merged yet" with scenarios {
  with_two_movements(() => {
    write_file("q/h (conflicted copy 2027-01-08).txt", file_of("bar 2 / >tempo: 104"))
    write_sheet([("h.txt", "=> (keep)"), ("op76/ii.txt", "=> (keep)")])
    expect run_sheet() == summary(1, refusals: [(4, "its file has a copy that isn't merged yet")])
    expect_movements(first_as_listed, second_as_kept)
  })
}

test "(keep) leaves a marking that has several values on the list" with scenarios {
  with_two_movements(() => {
    open = "bar 1 / >? tempo: 104 / >? tempo: 96"
    write_file(first_movement, file_of("{open} / ># a merge dropped tempo: 80"))
    dropped = ">bar 1, a merge dropped tempo: 80  NOW  104  OR  96"
    expect settle_by(file_of("h.txt / => (keep) / {tempo_line} / {dropped}")) == summary(1)
    expect_movements(file_of(open), second_as_listed)
    expect listed().starts_with(file_of("h.txt / {tempo_line}") + "\n")
  })
}

test "(keep) can be run again on a file that it leaves with nothing" with scenarios {
  with_original(file_of("# a merge dropped tempo: 80"), () => {
    write_sheet([("haydn.txt", "=> (keep)")])
    expect run_sheet() == summary(1) and original_text() == "\n"
    expect run_sheet() == summary(0, already: 1)
  })
}

test "whatever fails, (keep) clears all of a file's remarks or none, and the sheet then finishes"
    with scenarios {
  set_time_limit(120s)
  with_two_movements(() => {
    write_sheet([("h.txt", "=> (keep)")])
    simulate(() => { _ = run_sheet() })
    scenarios.power_loss()

    is_done = read_file(first_movement) == first_as_kept
    expect is_done or read_file(first_movement) == first_as_listed
    expect run_sheet() == if is_done { summary(0, already: 1) } else { summary(1) }
    expect_movements(first_as_kept, second_as_listed)
  })
}

test "a dropped tempo that's saved at any moment of (keep) stays on the list" with scenarios {
  set_time_limit(120s)
  with_original(two_dropped, () => {
    write_sheet([("haydn.txt", "=> (keep)")])
    is_saved = interrupt(run_sheet, () => {
      write_file(original, original_text() + "  # a merge dropped tempo: 72\n")
    })

    if not is_saved { return }
    merge_everything()
    expect run_sheet() == summary(0, refusals: [(4, not_shown)])
    expect listed().contains("bar 2, a merge dropped tempo: 72  NOW  96")
  })
}

test "a slip in typing (keep) or (erased) is refused, and changes nothing" with scenarios {
  with_original(file_of("bar 2 / >tempo: 96 / ># a merge dropped tempo: 80"), () => {
    before = files_below("")
    slip = each("keep", "Keep.", "(Keep)", "(keep).", "(keep) agreed", "erased", "(Erased)")
    reason = if slip.contains("eep") { slip_for_keep } else { slip_for_erased }
    expect settle_by(file_of("haydn.txt / {dropped_80} / => {slip}"))
      == summary(0, refusals: [(3, reason)])
    expect files_below("").filter((path, _) => path != "sheet.txt") == before
  })
}

test "keep is a value if its line shows it, and so is keep with more words" with scenarios {
  with_original(file_of("bar 1 / >? mute: keep / >? mute: off"), () => {
    value = each("keep", "keep it on")
    expect settle_by(file_of("haydn.txt / >bar 1, mute: keep  OR  off / => {value}")) == summary(1)
    expect original_text() == file_of("bar 1 / >mute: {value}")
    expect run_sheet() == summary(0, already: 1)
  })
}

test "a merge leaves a link and a time as they were written" with scenarios {
  with_original(file_of("bar 1 / >x: 1"), () => {
    added = ">https://example.org/take2 / >listen at 3:45"
    save_and_merge(original, file_of("bar 1 / >x: 2"))
    save_and_merge(bens_copy, file_of("bar 1 / >x: 1 / {added}"))
    expect original_text() == file_of("bar 1 / >x: 2 / {added}")
  })
}

test "a time gains and loses its question mark, and is never given a space" with scenarios {
  with_original(file_of("bar 1 / >x: 1"), () => {
    save_and_merge(original, file_of("bar 1 / >x: 1 / >listen at 3:50"))
    save_and_merge(bens_copy, file_of("bar 1 / >x: 1 / >listen at 3:45"))
    expect original_text() == file_of("bar 1 / >x: 1 / >? listen at 3:45 / >? listen at 3:50")
    expect listed() == list_of(["bar 1, listen at 3: 45  OR  50"])

    seconds = each("45", "55")
    expect settle_by(file_of("haydn.txt / >bar 1, listen at 3: 45  OR  50 / => {seconds}"))
      == summary(1)
    expect original_text() == file_of("bar 1 / >x: 1 / >listen at 3:{seconds}")
  })
}
