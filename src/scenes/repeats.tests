// Copies that have been merged before, and scores that look like one when they're moved aside.
import server/scenarios { read_file, run_command, write_file }
import ../samples { with_remarks_on }
import ../score
import ./helpers {
  RemarkCount, agreed, anns, bens, bens_copy, cats_copy, dees_copy, expect_markings,
  expect_no_change_from, fast_and_hooked, file_of, files_below, is_put_away, list_of, listed, merge,
  merge_everything, merged, opening, original, original_text, remarks, save_and_merge,
  walking_and_up, with_agreed_version, with_conflict, with_merge_of, with_original,
  with_two_disagreements, without_lines,
}
import ./season_helpers { Season }
import ./sheet_helpers { settle_by, summary }

test "receiving the same copy again changes nothing" with scenarios {
  with_conflict(() => {
    _ = merge()
    write_file(original, each(merged, anns))
    _ = merge()
    before = files_below("q/")

    write_file(bens_copy, bens)
    expect merge().stderr.contains("was merged before")
    expect files_below("q/") == before
  })
}

test "a copy that was merged into one file is still new to another" with scenarios {
  with_conflict(() => {
    _ = merge()
    (folder, stem) = each(("q", "ravel"), ("q/old", "haydn"), ("trio", "haydn"))
    write_file("{folder}/{stem}.txt", anns)
    write_file("{folder}/{stem} (Ben's conflicted copy).txt", bens)
    _ = run_command("merge {folder.cut('/').0} --patience 0s")
    expect (read_file("{folder}/{stem}.txt") else "").contains("? tempo: 104")
  })
}

test "a settlement isn't taken for a repeat of the copy that it agrees with" with scenarios {
  with_merge_of(opening + "  tempo: 96\n", opening + "  tempo: 104\n", () => {
    open = opening + "  ? tempo: 104\n  ? tempo: 96\n"
    expect read_file(original) == open

    // Ann and Ben each delete the other's line. The watcher may be on Ben's machine.
    (anns_choice, bens_choice) = (opening + "  ? tempo: 96\n", opening + "  ? tempo: 104\n")
    write_file(original, each(open, bens_choice))
    _ = merge()
    write_file(each(bens_copy, "q/haydn (conflicted copy 2).txt"), bens_choice)
    write_file(original, anns_choice)
    _ = merge()
    expect read_file(original) == open and listed() == "haydn.txt\n  bar 1, tempo: 104  OR  96\n"

    write_file(original, anns_choice)
    write_file(bens_copy, each(bens_choice, opening + "  tempo: 104\n"))
    expect merge().stderr.contains("was merged before") and read_file(original) == anns_choice
  })
}

test "a question mark only tells a settlement from a repeat if it begins its line" with scenarios {
  with_original(file_of("bar 1 / >bowing: down / >x: 1"), () => {
    ours = file_of("bar 1 / >bowing: up / >x: 1")
    write_file(original, ours)
    save_and_merge(bens_copy, file_of("bar 1 / >bowing: hooked / >x: 1"))
    save_and_merge(original, ours)
    if each(true, false) {
      save_and_merge(cats_copy, file_of("bar 1 / >? bowing: hooked / >x: 1"))
      expect listed() == list_of(["bar 1, bowing: hooked  OR  up"])
    } else {
      write_file(cats_copy, file_of("bar 1: ? bowing: hooked / >x: 1"))
      expect run_command("merge q --patience 0s").stderr.contains("was merged before")
      expect original_text() == ours and listed() == "None.\n"
    }
  })
}

test "a settlement that looks like a repeat has its tempo listed, once" with scenarios {
  with_two_disagreements(() => {
    save_and_merge(original, walking_and_up)
    save_and_merge(cats_copy, fast_and_hooked)
    expect original_text() == walking_and_up + file_of("># a merge dropped tempo: 104")
    expect listed() == list_of(["bar 1, a merge dropped tempo: 104  NOW  96"])

    save_and_merge(original, walking_and_up)
    for path in [bens_copy, cats_copy] { expect_no_change_from(path, fast_and_hooked) }
  })
}

test "a repeat under a new name changes nothing while the original has its tempos" with scenarios {
  with_two_disagreements(() => {
    if each(false, true) {
      save_and_merge(original, file_of("bar 1 / >tempo: 104 / >cello bowing: up"))
    }

    expect_no_change_from(cats_copy, fast_and_hooked)
  })
}

fn expect_only_remarks_from(new_path: Str, text: Str) {
  before = score.parse(original_text()).marks()
  remarked = with_remarks_on(score.parse(text).marks(), before)
  if remarked == before { return expect_no_change_from(new_path, text) }

  other_lines = without_lines(original_text(), "# a merge dropped")
  write_file(new_path, text)
  merge_everything()
  expect score.parse(original_text()).marks() == remarked and is_put_away(text)
  expect without_lines(original_text(), "# a merge dropped") == other_lines
}

test "after any saves, settlements and merges, an earlier copy only adds remarks, if it's renamed" (
  season: Season,
  reuses_name: Bool,
) with scenarios {
  with_conflict(() => {
    merge_everything()
    var copies: List<(Text, Text)> = [(bens_copy, bens)], originals = List<Text>()
    for number, turn in season {
      copy_path: Text = if reuses_name {
        bens_copy
      } else {
        "q/haydn (conflicted copy {number}).txt"
      }

      if turn.play(number, copy_path, edit originals) is some(text) {
        copies.push((copy_path, text))
      }

      for (path, text) in copies {
        expect_no_change_from(path, text)

        // Under a new name, it could be a later version of the original that has lost a conflict.
        if originals.all(version => score.parse(version).marks() != score.parse(text).marks()) {
          expect_only_remarks_from("q/haydn (conflicted copy again {number}).txt", text)
        }
      }
    }
  })
}

// The sync tool renames the score as Dee's copy, and puts another file in its place.
fn move_aside_for(text: Str) {
  write_file(dees_copy, original_text())
  save_and_merge(original, text)
}

test "a score that's moved aside is merged, though it has just a merged copy's markings"
    with scenarios {
  with_original(file_of("bar 1 / >tempo: 80"), () => {
    violins = "bar 1 / >tempo: 80 / >violin 1 bowing: up / >violin 2 bowing: up"
    (with_viola, with_cello) = ("{violins} / >viola bowing: up", "{violins} / >cello bowing: up")
    save_and_merge(bens_copy, file_of(with_viola))
    move_aside_for(file_of(with_cello))
    expect_markings(file_of("{with_cello} / >viola bowing: up"))
    expect listed() == "None.\n"

    save_and_merge(original, file_of(with_cello))
    for path in [bens_copy, dees_copy] { expect_no_change_from(path, file_of(with_viola)) }
  })
}

const hooked = file_of("bar 1 / >tempo: 80 / >viola bowing: hooked")

// Runs a scene just after a sheet has left the score with the markings of Ben's copy.
fn with_bens_side_decided(scene: fn()) {
  with_original(hooked.replace("hooked", "down"), () => {
    save_and_merge(original, hooked.replace("hooked", "up"))
    save_and_merge(bens_copy, hooked)
    expect settle_by(file_of("haydn.txt / >bar 1, viola bowing: hooked  OR  up / => hooked"))
      == summary(1)
    merge_everything()
    scene()
  })
}

test "a decision that's moved aside meets the settlement that displaced it" with scenarios {
  with_bens_side_decided(() => {
    move_aside_for(file_of("bar 1 / >tempo: 80 / >? viola bowing: up"))
    expect listed() == list_of(["bar 1, viola bowing: hooked  OR  up"])
  })
}

test "a renamed copy changes nothing if its side won, and the score has only gained since"
    with scenarios {
  with_bens_side_decided(() => {
    save_and_merge(original, hooked + file_of(">z: 1"))
    expect_no_change_from(dees_copy, hooked)
    expect listed() == "None.\n"
  })
}

// Who has given one marking a new value.
type Writers = ben | ann | both_alike | both_apart

// How the score comes to have just the markings of Ben's copy.
type Route = only_change | same_save | wins_disagreement

type Passage = List<Writers> where 1 <= it.size <= 6

fn written_by(player: Writers, passage: [Writers]) -> Text {
  var text = ""
  for at, writers in passage {
    if writers == player or writers is :both_apart { text.add("  bowing {at}: {player.name}\n") }
    if writers is :both_alike { text.add("  bowing {at}: both\n") }
  }

  text
}

test "however the score got a copy's markings, they survive when it's moved aside" (
  passage: Passage,
  route: Route,
  saves_before_copy: RemarkCount,
) with scenarios {
  set_time_limit(120s)
  with_agreed_version(() => {
    theirs = agreed + written_by(:ben, passage)
    var winner = agreed + written_by(:ann, passage)
    if route is :same_save { save_and_merge(original, theirs) }
    if route is :wins_disagreement { write_file(original, winner) }
    write_file(bens_copy, theirs)
    merge_everything()

    if route is :wins_disagreement {
      // Here Ann starts from the merged file, and deletes Ben's side of each disagreement.
      lines =
        original_text().lines().filter(line => not line.ends_with(": ben") or not line.has('?'))
      winner = lines.map(line => "{line}\n").join("")
      save_and_merge(original, theirs)
    }

    // The copy may only get here after the winner has been saved again.
    moved = original_text()
    for count in 0..saves_before_copy {
      save_and_merge(original, winner + remarks(RemarkCount(count), "ann"))
    }

    write_file(dees_copy, moved)
    save_and_merge(original, winner + remarks(saves_before_copy, "ann"))
    for line in written_by(:ben, passage).lines() { expect original_text().contains(line.trim()) }
    for at, writers in passage {
      expect listed().contains("bowing {at}: ann  OR  ben") == (writers is :both_apart)
    }
  })
}
