// Files that stop before their starting point's last bar.
import server/scenarios { write_file }
import ./helpers {
  bens_copy, cats_copy, list_of, listed, merge_everything, original, original_text, save_and_merge,
  with_original, without_lines,
}

const four_bars = """
  bar 1
    tempo: 80
    cello bowing: down
    viola bowing: down
  bar 2
    viola fingering: 1 3
    cello fingering: 2
  bar 3
    tempo: 104
  bar 4
    cello bowing: up

  """

const fourth_bar = "bar 4\n  cello bowing: up\n"

fn with_anns_bowing(text: Str) -> Text { text.replace("viola bowing: down", "viola bowing: up") }

fn with_bens_fingering(text: Str) -> Text { text.replace("fingering: 2", "fingering: 4") }

// Each file also has a change of its own, and both of those have to survive.
fn merge_with_changes(ours: Str, theirs: Str, sees_ours_first: Bool = false) {
  write_file(original, with_anns_bowing(ours))
  if sees_ours_first { merge_everything() }
  write_file(bens_copy, with_bens_fingering(theirs))
  merge_everything()
  expect original_text().starts_with(with_anns_bowing(four_bars.cut_text("bar 2").0))
  expect original_text().contains("  cello fingering: 4\n")
}

test "a copy that's cut short erases nothing, and its end is on the list" with scenarios {
  with_original(four_bars, () => {
    merge_with_changes(four_bars, four_bars.trim_suffix("4\n{fourth_bar}"))
    expect listed()
      == list_of(["bar 3, tempo: 10  OR  104", "bar 4, cello bowing: (erased)  OR  up"])

    save_and_merge(each(bens_copy, cats_copy), with_bens_fingering(four_bars))
    expect original_text().contains("tempo: 104\n")
      and original_text().ends_with("cello bowing: up\n")
  })
}

test "an original that's cut short erases nothing, whenever it was seen" with scenarios {
  with_original(four_bars, () => {
    merge_with_changes(four_bars.trim_suffix(fourth_bar), four_bars, each(false, true))
    expect listed() == list_of(["bar 4, cello bowing: (erased)  OR  up"])
  })
}

test "an erasure isn't listed if the file goes on past it, or if both files make it"
    with scenarios {
  three_bars = four_bars.trim_suffix(fourth_bar)
  (ours, theirs, gone) = each(
    (four_bars, without_lines(four_bars, "viola fingering"), "viola fingering"),
    (four_bars, three_bars + "bar 5\n  viola bowing: up\n", "cello bowing: up"),
    (three_bars, copy three_bars, "cello bowing: up"),
  )
  with_original(four_bars, () => {
    merge_with_changes(ours, theirs)
    expect not original_text().contains(gone) and listed() == "None.\n"
  })
}
