// Players who settle one disagreement in different ways, without seeing each other's choice.
import server/scenarios { write_file }
import ./helpers {
  RemarkCount, agreed, bens_copy, cats_copy, dees_copy, expect_markings, file_of, list_of, listed,
  merge_everything, opening, original, original_text, remarks, save_and_merge, with_agreed_version,
  with_merge_of, with_original, without_lines,
}
import ./sheet_helpers { settle_by, summary }

test "opposite settlements of two instruments' tempos leave the bar on the list" with scenarios {
  (our_remarks, their_remarks) = each(("", ""), ("  # a\n  # b\n", "  # c\n  # d\n"))
  ours = "{opening}  viola tempo: 96\n{our_remarks}"
  with_merge_of(ours, "{opening}  cello tempo: 90\n{their_remarks}", () => {
    open = original_text()
    write_file(cats_copy, without_lines(open, "viola tempo"))
    write_file(original, without_lines(open, "cello tempo"))
    merge_everything()
    expect listed().contains("bar 1, cello tempo: ") and listed().contains("bar 1, viola tempo: ")
  })
}

table TempoName | text: Str {
  whole         | "tempo"
  cello         | "cello tempo"
  viola         | "viola tempo"
}

// One player's side of a disagreement about a tempo. Other changes come with writing that tempo and
// with settling on it, and they decide which versions look closest.
data Side { name: TempoName, with_tempo: RemarkCount, with_settlement: RemarkCount }

test "if each player deletes the other's tempo, both tempos are on the list again" (
  ann: Side,
  ben: Side,
  keeps_agreed_tempo: Bool,
  ben_wins: Bool,
  sees_loser: Bool,
) with scenarios {
  set_time_limit(120s)
  with_agreed_version(() => {
    // Ann either writes a tempo of her own, or stands by the agreed one while Ben adds his.
    stands_by = keeps_agreed_tempo and ben.name is not :whole
    (start, anns_tempo) = if stands_by {
      (agreed, "80")
    } else {
      (without_lines(agreed, "80"), "96")
    }

    anns_line = if stands_by { "" } else { "bar 1\n  {ann.name.text}: 96\n" }
    write_file(bens_copy, "{start}bar 1\n  {ben.name.text}: 104\n{remarks(ben.with_tempo, "b")}")
    write_file(original, start + anns_line + remarks(ann.with_tempo, "a"))
    merge_everything()

    open = original_text()
    anns_choice = without_lines(open, ": 104") + remarks(ann.with_settlement, "c")
    bens_choice = without_lines(open, ": {anns_tempo}") + remarks(ben.with_settlement, "d")
    (winner, loser) = if ben_wins { (bens_choice, anns_choice) } else { (anns_choice, bens_choice) }
    if sees_loser {
      write_file(original, loser)
      merge_everything()
    }

    write_file(cats_copy, loser)
    write_file(original, winner)
    merge_everything()
    expect listed().contains(" {anns_tempo}") and listed().contains(" 104")
  })
}

const all_additions = file_of("bar 1 / >x: 1 / >a: 1 / >c: 1 / >b: 1 / >d: 1")

// Runs a scene just after two opposite settlements of a bowing have been merged.
fn with_reopened_bowing(anns_more: Str, dees_more: Str, scene: fn()) {
  with_original(file_of("bar 1 / >x: 1"), () => {
    save_and_merge(original, file_of("bar 1 / >x: 1 / >a: 1 / >c: 1 / >bowing: up"))
    save_and_merge(bens_copy, file_of("bar 1 / >x: 1 / >b: 1 / >d: 1 / >bowing: down"))
    if anns_more.is_empty() {
      expect settle_by(file_of("haydn.txt / >bar 1, bowing: down  OR  up / => up")) == summary(1)
    } else {
      save_and_merge(original, "{all_additions}  ? bowing: up\n{anns_more}")
    }

    save_and_merge(dees_copy, "{all_additions}  ? bowing: down\n{dees_more}")
    expect listed() == list_of(["bar 1, bowing: down  OR  up"])
    scene()
  })
}

test "a third settlement doesn't overrule two that it never saw" with scenarios {
  with_reopened_bowing(each("  p: 1\n", ""), "  q: 1\n", () => {
    (cats_lines, values) = each(
      ("bowing: slurred", "down  OR  slurred  OR  up"),
      ("? bowing: down / >r: 1", "down  OR  up"),
    )
    save_and_merge(cats_copy, all_additions + file_of(">{cats_lines}"))
    expect listed() == list_of(["bar 1, bowing: {values}"])
  })
}

test "a settlement holds if it has what both sides of the reopened disagreement added"
    with scenarios {
  with_reopened_bowing("  p: 1\n", "  q: 1\n", () => {
    (seen, later) = (all_additions + "  p: 1\n  q: 1\n", each("  z: 1\n", ""))
    save_and_merge(original, original_text() + later)
    choice = each("bowing: slurred", "? bowing: up", "? bowing: down")
    save_and_merge(cats_copy, "{seen}  {choice}\n")
    expect_markings("{seen}{later}  {choice}\n")
    expect listed() == "None.\n"
  })
}

test "a disagreement stays if nothing shows that its settler saw it reopened" with scenarios {
  with_reopened_bowing("", "", () => {
    save_and_merge(original, original_text() + "  z: 1\n")
    save_and_merge(cats_copy, all_additions + file_of(">bowing: slurred"))
    expect listed() == list_of(["bar 1, bowing: down  OR  slurred  OR  up"])
  })
}
