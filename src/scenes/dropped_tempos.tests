// A tempo that loses a merge leaves a remark, and is listed.
import server/scenarios { read_file, write_file }
import ../marks { values_at }
import ../samples { SampleLine, text_of }
import ../score
import ./helpers {
  agreed, anns, bens, bens_copy, cats_copy, expect_no_change_from, file_of, list_file, list_of,
  listed, merge_everything, original, original_text, save_and_merge, with_agreed_version,
  with_conflict, with_original, without_lines,
}
import ./season_helpers { Saves, Season }

test "a tempo that a wrong guess overrules is listed until its remark is deleted" with scenarios {
  start = "bar 1 / >cello bowing: down"
  with_original(file_of(start), () => {
    typed = "{start} / bar 2 / >viola fingering: 3"
    save_and_merge(original, file_of("{typed} / >tempo: 96"))
    save_and_merge(original, file_of("{typed} / >tempo: 96 / >viola bowing: up"))
    save_and_merge(bens_copy, file_of("{typed} / >tempo: 104"))
    guess = "{typed} / >tempo: 104 / >viola bowing: up"
    expect original_text() == file_of("{guess} / ># a merge dropped tempo: 96")
    expect listed() == list_of(["bar 2, a merge dropped tempo: 96  NOW  104"])
    expect (read_file(list_file) else "").contains("delete its \"# a merge dropped\" remark")

    save_and_merge(original, file_of(guess))
    expect listed() == "None.\n"
    expect_no_change_from(bens_copy, file_of("{typed} / >tempo: 104"))
  })
}

test "old remarks on dropped tempos are listed, after their bar's disagreements" with scenarios {
  second = "bar 2 / ># a merge dropped tempo: 80 / ># watch the tempo: it drags"
  bowings = ">viola bowing: up / >viola bowing: down"
  with_original(
    file_of("{second} / {bowings} / bar 10 / ># a merge dropped cello tempo: 60"),
    () => {
      expect listed() == list_of([
        "bar 2, viola bowing: down  OR  up",
        "bar 2, a merge dropped tempo: 80  NOW  (erased)",
        "bar 10, a merge dropped cello tempo: 60  NOW  (erased)",
      ])
    },
  )
}

test "a dropped tempo is listed even if the merged file has no bar left" with scenarios {
  with_original(file_of("Haydn / tempo: 80 / bar 1"), () => {
    write_file(original, file_of("Haydn / tempo: 96"))
    save_and_merge(bens_copy, file_of("Haydn / tempo: 80 / # calm / bar 1"))
    expect listed() == list_of(["at the top, a merge dropped tempo: 80  NOW  96"])
  })
}

// Merges a copy that hasn't come under this name before.
fn expect_tempos_kept_or_listed(copy_path: Str, theirs: Str) {
  ours = original_text()
  write_file(copy_path, theirs)
  merge_everything()

  (kept, list) = (score.parse(original_text()).marks(), listed())
  for side in [ours[..], theirs] {
    for slot, values in score.parse(side).marks() {
      if slot.kind is not :tempo { continue }
      place = if slot.bar.is_empty() { "at the top" } else { "bar {slot.bar}" }
      now = kept.get(slot).map(tempos => tempos.keys().sorted().join("  OR  ")) else "(erased)"
      for tempo in values.difference(values_at(kept, slot)) {
        if tempo == "(erased)" { continue }  // That isn't a tempo.
        expect list.contains("  {place}, a merge dropped {slot.name}: {tempo}  NOW  {now}\n")
      }
    }
  }
}

test "whatever was saved along the way, each file's tempos are in the merge or on the list" (
  typed_by_both: List<SampleLine>,
  anns_saves: Saves,
  bens_saves: Saves,
) with scenarios {
  set_time_limit(120s)
  with_agreed_version(() => {
    var ours = "{agreed}{text_of(typed_by_both)}\n", theirs = copy ours
    for number, save in anns_saves {
      ours = save.made_in(ours, "ann {number}")
      write_file(original, ours)
      merge_everything()
    }

    for number, save in bens_saves { theirs = save.made_in(theirs, "ben {number}") }
    expect_tempos_kept_or_listed(bens_copy, theirs)
  })
}

test "whichever earlier file comes under a new name, its tempos are in the merge or on the list" (
  season: Season,
  choice: Size,
) with scenarios {
  set_time_limit(120s)
  with_conflict(() => {
    merge_everything()
    var earlier: List<Text> = [bens, anns, agreed]
    for number, turn in season {
      if turn.play(number, bens_copy, edit earlier) is some(text) { earlier.push(text) }
    }

    save_and_merge(original, without_lines(original_text(), "a merge dropped"))
    expect_tempos_kept_or_listed(cats_copy, earlier[choice % earlier.size])
  })
}
