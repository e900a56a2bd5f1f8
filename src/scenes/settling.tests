// Carrying out a sheet, and the reasons for refusing a decision.
import server/scenarios { read_file, run_command, start_command, wait, write_file }
import ./helpers {
  bens_copy, cats_copy, expect_saved_list, fast_and_hooked, file_of, files_below, is_put_away,
  list_file, list_heading, list_of, listed, merge, merge_everything, original, original_text,
  save_and_merge, with_agreed_version, with_original, with_two_disagreements,
}
import ./sheet_helpers {
  as_decided, bowing_line, contradicted, dropped_80, dropped_88,
  expect_settlement_to_meet_one_by_hand, no_file, no_list_line, no_value, out_of_date, run_sheet,
  settle_by, slip_for_erased, slip_for_keep, summary, tempo_line, third_tempo, two_dropped,
  usual_sheet,
}

test "a sheet is carried out once, with or without a watcher, and its old text is kept"
    with scenarios {
  with_two_disagreements(() => {
    is_watched = each(false, true)
    if is_watched { _ = start_command("watch q --patience 0s") }
    wait(1s)
    (open, began) = (original_text(), Clock.monotonic())
    expect settle_by(usual_sheet) == summary(2) and Clock.monotonic() - began < 10s
    expect original_text() == as_decided and is_put_away(open)
    expect_saved_list("None.\n")

    before = files_below("")
    expect run_sheet() == summary(0, already: 2) and files_below("") == before
    write_file(bens_copy, fast_and_hooked)
    wait(2s)
    expect merge().exit_code == if is_watched { 1 } else { 0 }
    expect original_text() == as_decided and read_file(bens_copy) is none

    write_file(cats_copy, as_decided + file_of("># calm"))
    if is_watched { wait(2s) } else { merge_everything() }
    expect original_text() == as_decided + file_of("># calm")
  })
}

test "a sheet can be the whole saved list, from Windows, in the shared folder" with scenarios {
  with_two_disagreements(() => {
    text = (read_file(list_file) else "")
      .replace("OR  96\n", "OR  96\n=> 100\n")
      .replace("OR  up\n", "OR  up\n=> up\n")
      .replace("\n", "\r\n")
    expect text.contains("pencil settle FOLDER SHEET")
    write_file("q/tuesday.txt", text)
    expect run_command("settle q q/tuesday.txt") == summary(2)
    expect original_text() == as_decided and read_file("q/tuesday.txt") == text
    expect_saved_list("None.\n")
  })
}

test "a sheet that can't be read, has no decisions or is the saved list changes nothing"
    with scenarios {
  with_two_disagreements(() => {
    write_file("blank.txt", read_file(list_file) else "")
    write_file("latin.txt", concat([usual_sheet, [0xe9]]))
    write_file("torn.txt", "{usual_sheet.trim_end()}\u{0}\n")
    write_file(list_file, list_heading + usual_sheet)
    before = files_below("")

    path = each(
      "missing.txt",
      "q",
      "blank.txt",
      "latin.txt",
      "torn.txt",
      list_file,
      "q/./bars-to-discuss.txt",
    )
    result = run_command("settle q {path}")
    expect result.exit_code == 1 and result.stdout == "" and result.stderr.starts_with("pencil: ")
    expect files_below("") == before
  })
}

test "deciding a dropped tempo deletes its remark, and no other" with scenarios {
  with_original(two_dropped, () => {
    (value, added) = each(("(erased)", ""), ("60", " / >cello tempo: 60"))
    second = "bar 10 / >viola bowing: up"
    write_file("q/op76/ii.txt", file_of("{second} / ># a merge dropped cello tempo: 60"))
    cello = "op76/ii.txt / >bar 10, a merge dropped cello tempo: 60  NOW  (erased) / => {value}"
    expect settle_by(file_of("haydn.txt / {dropped_80} / => 80 / {dropped_88} / {cello}"))
      == summary(2)
    expect original_text() == file_of("bar 2 / >tempo: 80 / ># a merge dropped tempo: 88")
    expect read_file("q/op76/ii.txt") == file_of(second + added)
    expect_saved_list(list_of(["bar 2, a merge dropped tempo: 88  NOW  80"]))
  })
}

test "a bar's tempos keep their signs until they're decided alike" with scenarios {
  bowings = ">? viola bowing: (erased) / >? viola bowing: up"
  with_original(
    file_of("bar 3 (coda) / >? Cello Tempo: 60 / >? tempo: 72 / {bowings} / ># breathe"),
    () => {
      tempos = "haydn.txt / >bar 3, cello tempo: 60 / => 66 / >bar 3, tempo: 72"
      bowing = ">bar 3, viola bowing: (erased)  OR  up / => (erased)"
      if each(true, false) {
        expect settle_by(file_of("{tempos} / => 66 / {bowing}")) == summary(3)
        expect original_text()
          == file_of("bar 3 (coda) / >Cello Tempo: 66 / >tempo: 66 / ># breathe")
      } else {
        expect settle_by(file_of("{tempos} / {bowing}")) == summary(2)
        expect original_text()
          == file_of("bar 3 (coda) / >? Cello Tempo: 66 / >? tempo: 72 / ># breathe")
        expect_saved_list(list_of(["bar 3, cello tempo: 66", "bar 3, tempo: 72"]))
      }
    },
  )
}

test "a decision is refused if its marking has gained a value, and the rest go ahead"
    with scenarios {
  with_two_disagreements(() => {
    save_and_merge(cats_copy, third_tempo)
    expect settle_by(usual_sheet) == summary(1, refusals: [(3, out_of_date)])
    expect original_text()
      == file_of("bar 1 / >? tempo: 104 / >? tempo: 112 / >? tempo: 96 / >cello bowing: up")
  })
}

test "a file with a copy that isn't merged yet isn't settled, even if the copy was being held"
    with scenarios {
  with_two_disagreements(() => {
    open = original_text()
    write_file(each(cats_copy, "q/.pencil/holding/00-11/haydn.txt"), third_tempo)
    reason = "its file has a copy that isn't merged yet"
    expect settle_by(usual_sheet) == summary(0, refusals: [(3, reason), (5, reason)])
    expect original_text() == open
      and files_below("q/haydn (").values() == [third_tempo.into_bytes()]
    expect (read_file(list_file) else "").contains("Not merged yet")
  })
}

test "two decisions on one marking have to agree" with scenarios {
  with_original(two_dropped, () => {
    second = "{each("", "haydn.txt / ")}{dropped_88} / => 96"
    expect settle_by(file_of("haydn.txt / {dropped_80} / => 80 / {second}"))
      == summary(0, refusals: [(3, contradicted), (4 + second.count(" / "), contradicted)])
    expect original_text() == two_dropped

    expect settle_by(file_of("haydn.txt / {dropped_80} / => 96 / {second}")) == summary(2)
    expect original_text() == file_of("bar 2 / >tempo: 96")
  })
}

test "a decision needs a value, a list line and a file in the folder" with scenarios {
  with_two_disagreements(() => {
    (name, path) = each(("../haydn.txt", "haydn.txt"), (".h.txt", "q/.h.txt"), ("h.md", "q/h.md"))
    open = original_text()
    write_file(path, open)
    inside = "=> 90 / haydn.txt / {tempo_line} / => / {bowing_line} / => up => down"
    expect settle_by(file_of("{inside} / {name} / {tempo_line} / => 96"))
      == summary(1, refusals: [(1, no_list_line), (4, no_value), (9, no_file)])
    expect original_text()
      == file_of("bar 1 / >? tempo: 104 / >? tempo: 96") + "  cello bowing: up => down\n"
    expect read_file(path) == open
  })
}

test "a decision under a missing file is refused for the first thing that it lacks" with scenarios {
  with_agreed_version(() => {
    line = ">bar 1, x: 1  OR  2"
    expect settle_by(file_of("gone.txt / {line} / => / {line} / => Keep / => 1 / {line} / => 1"))
      == summary(0, refusals: [(3, no_value), (5, slip_for_keep), (6, no_list_line), (8, no_file)])
  })
}

test "a settlement is remembered, so it isn't taken for a repeat if it loses a conflict"
    with scenarios {
  with_two_disagreements(() => {
    expect settle_by(file_of("haydn.txt / {tempo_line} / => 104 / {bowing_line} / => hooked"))
      == summary(2)
    expect_settlement_to_meet_one_by_hand(each(original, cats_copy))
  })
}

test "a file that can't be settled is left alone, and doesn't hold up the rest" with scenarios {
  with_two_disagreements(() => {
    reason = each("UTF-8", "hasn't arrived", "memory is damaged")
    match reason {
      "UTF-8" => write_file(original, concat([original_text(), [0xe9]]))
      "hasn't arrived" => write_file(original, "")
      else => for path in files_below("home/").keys() { write_file(path, "damaged") }
    }

    before = files_below(original)
    write_file("q/ravel.txt", two_dropped)
    result = settle_by(usual_sheet + file_of("ravel.txt / {dropped_80} / => 80"))
    expect result.exit_code == 1 and result.stdout == "1 settled, 0 already settled, 2 refused\n"
    expect result.stderr.count(reason) == 2 and files_below(original) == before
  })
}

test "a sheet that's also a score doesn't settle itself" with scenarios {
  with_agreed_version(() => {
    text = two_dropped + file_of("haydn.txt / {dropped_80} / => 80")
    write_file(original, text)
    expect run_command("settle q {original}")
      == summary(0, refusals: [(7, "its file is the sheet itself")])
    expect original_text() == text
  })
}

test "names are matched as they're printed, and a file may be left with nothing" with scenarios {
  with_agreed_version(() => {
    write_file("q/a\u{200f}.txt", "# a merge dropped \u{200f} tempo: 80\n")
    write_file("sheet.txt", listed() + "=> (erased)\n")
    expect run_sheet() == summary(1) and listed() == "None.\n"
    expect run_sheet() == summary(0, already: 1)
  })
}

test "settling doesn't overwrite a player's own file with the list, and says so" with scenarios {
  with_two_disagreements(() => {
    write_file(list_file, "my notes")
    result = settle_by(usual_sheet)
    expect result.exit_code == 1 and result.stdout == summary(2).stdout
    expect result.stderr.contains("can't write the list") and read_file(list_file) == "my notes"
  })
}

test "a slip in typing (keep) or (erased) is refused, and changes nothing" with scenarios {
  with_original(file_of("bar 2 / >tempo: 96 / ># a merge dropped tempo: 80"), () => {
    before = files_below("")
    slip = each("keep", "Keep.", "(Keep)", "(keep).", "(keep) agreed", "erased", "(Erased)")
    reason = if slip.contains("eep") { slip_for_keep } else { slip_for_erased }
    expect settle_by(file_of("haydn.txt / {dropped_80} / => {slip}"))
      == summary(0, refusals: [(3, reason)])
    expect files_below("").filter((path, _) => path != "sheet.txt") == before
  })
}

test "keep is a value if its line shows it, and so is keep with more words" with scenarios {
  with_original(file_of("bar 1 / >? mute: keep / >? mute: off"), () => {
    value = each("keep", "keep it on")
    expect settle_by(file_of("haydn.txt / >bar 1, mute: keep  OR  off / => {value}")) == summary(1)
    expect original_text() == file_of("bar 1 / >mute: {value}")
    expect run_sheet() == summary(0, already: 1)
  })
}
