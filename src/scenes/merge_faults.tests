// Kills, power cuts, a failing disk and other players' saves, at each step of a merge.
import io
import server/scenarios { main_host, read_file, run_command, write_file }
import ./helpers {
  anns, bens, bens_copy, cats, cats_copy, expect_no_change_from, fast_and_hooked, file_of,
  file_operations, files_below, interrupt, is_put_away, list_file, merge, merge_everything, merged,
  original, original_text, save_and_merge, walking_and_up, with_agreed_version, with_conflict,
  with_two_disagreements,
}

// The copy is still there to merge, or else its markings are in the original.
fn expect_nothing_lost() {
  expect read_file(original) == merged
    or (read_file(original) == anns and read_file(bens_copy) == bens)
}

test "whatever fails, a copy is put away only once it's merged, and the next run finishes"
    with scenarios {
  set_time_limit(120s)
  with_conflict(() => {
    simulate(() => { _ = merge() })
    expect_nothing_lost()
    scenarios.power_loss()
    expect_nothing_lost()

    expect merge().exit_code == 0
    scenarios.power_loss()
    expect read_file(original) == merged and read_file(bens_copy) is none
    expect is_put_away(anns) and is_put_away(bens)
    expect files_below("q/.pencil/holding").is_empty()

    write_file(original, anns)
    write_file(bens_copy, bens)
    expect merge().exit_code == 0 and read_file(original) == anns
  })
}

test "an original that already has the markings is synced before the copy goes" with scenarios {
  with_agreed_version(() => {
    main_host()
      .run_function(() => io.save("q/haydn.txt", bens, durable: false) catch e { panic("{e}") })
    write_file(bens_copy, bens)
    expect run_command("merge q --patience 0s").exit_code == 0
    seed = each(0..10)
    main_host().edit_disk(disk => disk.restart(seed))
    expect read_file(original) == bens and read_file(bens_copy) is none
  })
}

test "a run that follows a killed one makes its work safe from a power cut" with scenarios {
  set_time_limit(120s)
  with_conflict(() => {
    _ = interrupt(merge, () => scenarios.kill())
    expect merge().exit_code == 0
    scenarios.power_loss()
    expect read_file(original) == merged and read_file(bens_copy) is none
  })
}

test "a save at any moment of a merge isn't lost" with scenarios {
  set_time_limit(120s)
  with_conflict(() => {
    path = each(original, bens_copy)
    is_saved = interrupt(merge, () => {
      write_file(path, ((read_file(path) else bens).bytes) + "bar 3\n  violin bowing: up\n")
    })

    expect merge().exit_code == 0
    expect read_file(original)
      == if is_saved { merged + "bar 3\n  violin bowing: up\n" } else { merged }
    expect files_below("q/haydn").size == 1
  })
}

const merged_with_cats = """
  bar 1
    ? tempo: 88
    ? tempo: 96
    cello bowing: up
  bar 2
  bar 3
    violin bowing: up

  """

const merged_with_both = """
  bar 1
    ? tempo: 104
    ? tempo: 88
    ? tempo: 96
    cello bowing: up
  bar 2
    ? viola fingering: (erased)
    ? viola fingering: 3
  bar 3
    violin bowing: up

  """

fn with_two_copies(scene: fn()) {
  with_conflict(() => {
    write_file(cats_copy, cats)
    scene()
  })
}

// Either copy may be merged first, since one that fails doesn't hold up the other.
fn expect_neither_copy_lost() {
  found = read_file(original) else ""
  expect [anns, merged, merged_with_cats, merged_with_both].has(found)
  expect read_file(bens_copy) == bens or found == merged or found == merged_with_both
  expect read_file(cats_copy) == cats or found == merged_with_cats or found == merged_with_both
}

fn expect_both_merged_for_good() {
  expect merge().exit_code == 0
  scenarios.power_loss()
  expect read_file(original) == merged_with_both and files_below("q/haydn").size == 1
  expect is_put_away(anns) and is_put_away(bens) and is_put_away(cats)
  expect files_below("q/.pencil/holding").is_empty()
  expect (read_file(list_file) else "").contains("bar 1, tempo: 104  OR  88  OR  96\n")

  // Each has its receipt, so neither reopens what's settled.
  for (path, text) in [(original, anns), (bens_copy, bens), (cats_copy, cats)] {
    write_file(path, text)
  }

  expect merge().exit_code == 0 and read_file(original) == anns and files_below("q/haydn").size == 1
}

test "whatever fails, each of two copies is put away only once it's merged" with scenarios {
  set_time_limit(120s)
  with_two_copies(() => {
    simulate(() => { _ = merge() })
    expect_neither_copy_lost()
    scenarios.power_loss()
    expect_neither_copy_lost()
    expect_both_merged_for_good()
  })
}

test "a second copy that comes after a killed run is merged, even if it goes first" with scenarios {
  set_time_limit(120s)
  with_agreed_version(() => {
    write_file(original, anns)
    write_file(cats_copy, cats)
    _ = interrupt(merge, () => scenarios.kill())
    write_file(bens_copy, bens)
    expect_both_merged_for_good()
  })
}

test "a save at any moment of two merges isn't lost" with scenarios {
  set_time_limit(120s)
  with_two_copies(() => {
    added = "bar 4\n  violin bowing: down\n"
    is_saved = interrupt(
      merge,
      () => write_file(original, ((read_file(original) else "").bytes) + added),
      operations: 2 * file_operations,
    )

    expect merge().exit_code == 0 and files_below("q/haydn").size == 1
    expect read_file(original) == if is_saved { merged_with_both + added } else { merged_with_both }
  })
}

test "whatever fails, a repeat doesn't touch a settlement, or hold up a new copy" with scenarios {
  set_time_limit(120s)
  with_conflict(() => {
    _ = merge()
    settled = merged.replace("  ? tempo: 104\n", "")
    write_file(original, settled)
    _ = merge()

    (edited, finished) = (settled + "  # calm\n", settled + "  # calm\n  # breathe\n")
    write_file(bens_copy, bens)
    write_file(cats_copy, settled + "  # breathe\n")
    write_file(original, edited)
    simulate(() => { _ = merge() })
    scenarios.power_loss()
    expect read_file(original) == finished
      or (read_file(original) == edited and read_file(cats_copy) is not none)

    expect merge().exit_code == 0
    expect read_file(original) == finished and files_below("q/haydn").size == 1
  })
}

test "whatever fails, a renamed repeat is put away only once its tempo is remarked on"
    with scenarios {
  set_time_limit(120s)
  with_two_disagreements(() => {
    save_and_merge(original, walking_and_up)
    remarked = walking_and_up + file_of("># a merge dropped tempo: 104")
    write_file(cats_copy, fast_and_hooked)
    simulate(() => { _ = merge() })
    scenarios.power_loss()
    expect original_text() == remarked
      or (original_text() == walking_and_up and read_file(cats_copy) is not none)

    merge_everything()
    expect original_text() == remarked
    save_and_merge(original, walking_and_up)
    expect_no_change_from(cats_copy, fast_and_hooked)
  })
}
