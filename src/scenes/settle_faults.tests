// Kills, power cuts, a failing disk, saves and other runs, at each step of settling.
import server/scenarios { read_file, start_command, wait, write_file }
import ./helpers {
  bens_copy, cats_copy, expect_no_change_from, expect_saved_list, fast_and_hooked, file_of,
  file_operations, files_below, interrupt, is_put_away, list_of, listed, merge, merge_everything,
  original, original_text, slow_and_down, walking_and_up, with_original, with_two_disagreements,
}
import ./season_helpers { Marking }
import ./sheet_helpers {
  as_decided, bowing_line, dropped_80, dropped_88, expect_settlement_to_meet_one_by_hand,
  out_of_date, run_sheet, settle_by, summary, tempo_line, third_tempo, two_dropped, usual_sheet,
}

const two_file_sheet = file_of(
  "haydn.txt / {tempo_line} / => 104 / {bowing_line} / => hooked / op76/ii.txt / {dropped_80} / => 80 / {dropped_88} / => 80"
)

// Checks what's left after `stopped_run` has begun on a sheet for two files.
fn check_stopped_settlement(stopped_run: fn()) {
  with_two_disagreements(() => {
    (open, second, slow) = (original_text(), "q/op76/ii.txt", file_of("bar 2 / >tempo: 80"))
    write_file(second, two_dropped)
    write_file("sheet.txt", two_file_sheet)
    stopped_run()

    is_done = [original_text() == fast_and_hooked, read_file(second) == slow]
    expect is_done[0] or original_text() == open
    expect is_done[1] or read_file(second) == two_dropped

    already = 2 * is_done.count(done => done)
    expect run_sheet() == summary(4 - already, already)
    scenarios.power_loss()
    expect original_text() == fast_and_hooked and read_file(second) == slow
    expect is_put_away(open) and is_put_away(two_dropped)
    expect files_below("q/.pencil/holding").is_empty()
    expect_saved_list("None.\n")
    expect_settlement_to_meet_one_by_hand(original)
    expect_no_change_from(bens_copy, fast_and_hooked)
  })
}

test "whatever fails, a score has all its decisions or none, and the sheet then finishes"
    with scenarios {
  set_time_limit(120s)
  check_stopped_settlement(() => {
    simulate(() => { _ = run_sheet() })
    scenarios.power_loss()
  })
}

test "a sheet that follows a killed one finishes its work, and remembers it" with scenarios {
  set_time_limit(120s)
  check_stopped_settlement(() => {
    _ = interrupt(run_sheet, () => scenarios.kill(), operations: 2 * file_operations)
  })
}

test "a value and a remark that are saved at any moment of settling aren't lost" with scenarios {
  set_time_limit(120s)
  with_two_disagreements(() => {
    write_file("sheet.txt", usual_sheet)
    is_saved = interrupt(run_sheet, () => {
      write_file(original, original_text() + "  cello bowing: slurred\n  # calm\n")
    })

    is_rescued = files_below("q/haydn (").size == 1
    merge_everything()
    if is_rescued {
      // The save came back as a copy that still has the disagreements, so it reopens them.
      expect original_text().contains("# calm")
        and listed() == list_of([
          "bar 1, tempo: 100  OR  104  OR  96",
          "bar 1, cello bowing: hooked  OR  slurred  OR  up",
        ])
    } else if is_saved {
      expect Marking.bowing.has_value("slurred") and original_text().contains("# calm")
      expect run_sheet().stderr == "line 5 is refused: {out_of_date}\n"
      expect Marking.bowing.has_value("slurred") and Marking.tempo.has_value("100")
    } else {
      expect original_text() == as_decided
    }
  })
}

test "a copy that the watcher gets at any moment of settling keeps its tempo and its receipt"
    with scenarios {
  set_time_limit(120s)
  with_two_disagreements(() => {
    write_file("sheet.txt", usual_sheet)
    watching = start_command("watch q --patience 0s")
    wait(2s)
    if not interrupt(run_sheet, () => write_file(cats_copy, third_tempo)) { return }

    wait(5s)
    expect Marking.tempo.has_value("112") and watching.exit_code() is none
    write_file(original, as_decided)
    write_file(cats_copy, third_tempo)
    wait(5s)
    expect original_text() == as_decided and read_file(cats_copy) is none
  })
}

test "a sheet and a merge, or two sheets, act as if one ran after the other" with scenarios {
  set_time_limit(120s)
  with_two_disagreements(() => {
    write_file("sheet.txt", usual_sheet)
    write_file("other.txt", usual_sheet.replace("100", "88"))
    (settling, merging) = ("settle q sheet.txt", "merge q --patience 0s")
    (first, second) =
      each((settling, merging), (merging, settling), (settling, "settle q other.txt"))
    if [first, second].has(merging) { write_file(cats_copy, third_tempo) }
    scenarios.check_concurrent(first, second, reads: ["list q"])
  })
}

test "wherever its merge was killed, a copy that comes again doesn't undo a settlement"
    with scenarios {
  set_time_limit(120s)
  with_original(slow_and_down, () => {
    write_file(original, walking_and_up)
    write_file(bens_copy, fast_and_hooked)
    wait(3m)
    _ = interrupt(merge, () => scenarios.kill())
    if original_text() == walking_and_up { merge_everything() }

    // A player sees that it's merged, and tidies it away before pencil can.
    if read_file(bens_copy) is not none { scenarios.remove_file(bens_copy) }
    expect settle_by(usual_sheet) == summary(2)
    expect_no_change_from(bens_copy, fast_and_hooked)
  })
}
