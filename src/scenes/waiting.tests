// When a copy waits for its original, and for how long.
import file_details
import system
import server/scenarios { main_host, read_file, start_command, wait, write_file }
import ./helpers {
  agreed, anns, bens, bens_copy, cats_copy, expect_markings, file_of, files_below, list_of, listed,
  merge, merge_everything, merged, original, original_text, save_and_merge, with_agreed_version,
  with_conflict, with_original,
}
import ./season_helpers { Edit, Marking, Saves }

test "a copy waits for an original that's missing" with scenarios {
  with_agreed_version(() => {
    scenarios.remove_file(original)
    write_file(bens_copy, bens)
    wait(24h)
    expect merge().stderr.contains("its original hasn't arrived")
    expect read_file(original) is none and read_file(bens_copy) == bens

    write_file(original, anns)
    _ = merge()
    expect read_file(original) == merged
  })
}

test "a copy waits for an original that's out of date" with scenarios {
  with_agreed_version(() => {
    write_file(bens_copy, bens)
    expect merge().stderr.contains("a newer original may be on its way")
    expect read_file(original) == agreed

    write_file(original, anns)
    _ = merge()
    expect read_file(original) == merged
  })
}

test "a copy of the version that's here waits for the original that displaces it" with scenarios {
  with_agreed_version(() => {
    write_file(original, bens)
    _ = merge()
    write_file(bens_copy, bens)
    wait(each(1s, 24h))
    _ = merge()

    write_file(original, anns)
    _ = merge()
    expect read_file(original) == merged and read_file(bens_copy) is none
  })
}

test "a copy that adds nothing waits, and is put away once its patience is over" with scenarios {
  with_agreed_version(() => {
    write_file(original, anns)
    write_file(bens_copy, each(agreed.replace("80", "96"), anns + "\n"))
    expect merge().stderr.contains("a newer original may be on its way")
    wait(3m)
    expect merge().exit_code == 0 and read_file(bens_copy) is none
  })
}

test "a copy that's the same as its original only waits if its name is new" with scenarios {
  with_conflict(() => {
    _ = merge()
    write_file(original, bens)
    write_file(bens_copy, bens)
    expect merge().stderr.contains("was merged before") and read_file(bens_copy) is none

    write_file(cats_copy, bens)
    expect merge().stderr.contains("it's the same as its original")
    write_file(original, anns + "  # calm\n")
    _ = merge()
    expect read_file(original) == merged + "  # calm\n"
  })
}

test "it also waits if its markings have only had that name with other question marks"
    with scenarios {
  with_conflict(() => {
    merge_everything()
    signed = bens.replace("tempo", "? tempo")
    save_and_merge(cats_copy, signed)
    for path in [original, bens_copy] { write_file(path, signed) }
    expect merge().stderr.contains("it's the same as its original")

    write_file(original, anns)
    expect merge().exit_code == 0 and read_file(bens_copy) is none
  })
}

test "a copy doesn't wait once a different text has arrived after it" with scenarios {
  with_agreed_version(() => {
    write_file(bens_copy, agreed + "  # breathe\n")
    if each(false, true) { _ = merge() }
    wait(1s)
    (text, ending) = each((agreed + "\n", "\n"), (agreed + "  # breathe\n", ""))
    write_file(original, text)
    _ = merge()
    expect read_file(original) == agreed + "  # breathe\n{ending}" and read_file(bens_copy) is none
  })
}

test "once its patience is over, a copy is merged without overruling anything" with scenarios {
  with_agreed_version(() => {
    write_file(bens_copy, agreed.replace("down", "up"))
    wait(3m)
    _ = merge()
    expect read_file(original)
      == agreed.replace("  cello bowing: down", "  ? cello bowing: down\n  ? cello bowing: up")
  })
}

// Delivers the winner as a sync tool does, which only keeps the file that it replaces if that has
// changed since its last delivery.
fn deliver_winner(winner: Str, last_delivered: Str) {
  if original_text() != last_delivered {
    write_file("q/haydn (conflicted copy here).txt", original_text())
  }

  write_file(original, winner)
}

test "both players' new markings survive a copy that comes first, whichever saves came before it" (
  bens_saves: Saves,
  saves_delivered: u8,
  anns_marking: Marking,
  is_late: Bool,
) with scenarios {
  set_time_limit(120s)
  with_agreed_version(() => {
    var theirs: Text = agreed, delivered: Text = agreed
    for number, save in bens_saves {
      theirs = save.made_in(theirs, "ben {number}")
      if number >= Int(saves_delivered) % 4 { continue }
      delivered = theirs
      write_file(original, delivered)
      _ = merge()
    }

    // NOTES.md: once its patience is over, a copy that adds nothing only waits if it's the same
    // text.
    can_outwait = theirs == delivered or bens_saves.last() is some(:write(_))
    write_file(bens_copy, theirs)
    wait(if is_late and can_outwait { 24h } else { 1m })
    expect merge().exit_code == 0

    deliver_winner(anns_marking.written_in(agreed, "ann"), delivered)
    merge_everything()
    expect anns_marking.has_value("ann")
    for line in theirs.lines() {
      if line.contains(": ben ") { expect original_text().contains(line.trim()) }
    }
  })
}

// What can happen to the score without changing its text.
type Touch = chmod | new_times | same_save

fn Touch.apply(self) {
  if self is :same_save { return write_file(original, original_text()) }
  main_host().run_function(() => {
    now = system.FileTime.of(Clock.now())
    {
      if self is :chmod {
        file_details.chmod("q/haydn.txt", 0o664)
      } else {
        file_details.set_times("q/haydn.txt", now, now)
      }
    } catch e {
      panic("{e}")
    }
  })
}

// Gives pencil a look at the folder with its usual patience, and lets two seconds pass.
fn look(is_watched: Bool) {
  if not is_watched { expect merge().exit_code == 0 }
  wait(2s)
}

const with_bens_tempo = file_of("bar 1 / >x: 1 / >tempo: 60 / >viola bowing: up")

test "a copy goes on waiting when the score is touched, and meets the newer one" with scenarios {
  with_original(file_of("bar 1 / >x: 1"), () => {
    is_watched = each(false, true)
    if is_watched { _ = start_command("watch q") }
    later_save = each("", "  b: 1\n")
    for (path, text) in [
      (original, with_bens_tempo),
      (original, with_bens_tempo + later_save),
      (bens_copy, with_bens_tempo),
    ] {
      write_file(path, text)
      look(is_watched)
    }

    each(Touch.all).apply()
    look(is_watched)
    expect read_file(bens_copy) is not none

    write_file(original, file_of("bar 1 / >x: 1 / >tempo: 72"))
    look(is_watched)
    expect_markings(with_bens_tempo + file_of(">tempo: 72"))
    expect listed() == list_of(["bar 1, tempo: 60  OR  72"])
  })
}

test "a copy with the score's text waits, even if a chmod came before pencil saw either"
    with scenarios {
  with_agreed_version(() => {
    for path in [original, bens_copy] { write_file(path, bens) }
    for touch in Touch.all {
      wait(1s)
      touch.apply()
      expect merge().stderr.contains("it's the same as its original")
    }

    write_file(original, anns)
    expect merge().exit_code == 0 and read_file(original) == merged
  })
}

test "a touched score doesn't make a copy wait any longer" with scenarios {
  with_agreed_version(() => {
    write_file(bens_copy, agreed + "  # breathe\n")
    wait(110s)
    each(Touch.all).apply()
    expect merge().stderr.contains("a newer original may be on its way")
    wait(15s)
    expect merge().exit_code == 0 and read_file(original) == agreed + "  # breathe\n"
  })
}

type Event =
  | save(Edit)
  | same_copy   // with the score's very text
  | older_copy  // with its text from before the last save
  | edited_copy(Edit)
  | pause

type Day = List<(Event, Touch?)> where 1 <= it.size <= 8

test "touching the score makes no difference to when a copy is merged, or how" (day: Day)
    with scenarios {
  set_time_limit(120s)
  with_agreed_version(() => {
    write_file("q/ravel.txt", agreed)
    look(is_watched: false)
    var older: Text = agreed
    for number, (event, touch) in day {
      (now, ending) = (original_text(), " (conflicted copy {number}).txt")
      for piece in ["q/haydn", "q/ravel"] {
        match event {
          :save(change) => {
            saved = change.made_in(now, "ann {number}")
            if saved != now { write_file("{piece}.txt", saved) }
          }
          :same_copy => write_file(piece + ending, now)
          :older_copy => write_file(piece + ending, older)
          :edited_copy(change) => write_file(piece + ending, change.made_in(now, "ben {number}"))
          :pause => wait(70s)
        }
      }

      if event is :save(_) { older = now }
      wait(1s)
      if touch is some(kind) { kind.apply() }
      look(is_watched: false)
      expect files_below("q/haydn").values() == files_below("q/ravel").values()
    }
  })
}
