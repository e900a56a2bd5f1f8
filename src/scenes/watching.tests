// The watcher, and how several runs share one folder.
import io
import server/scenarios {
  CommandResult, main_host, read_file, run_command, start_command, wait, write_file,
}
import ../main { with_machine }
import ./helpers {
  agreed, anns, bens, bens_copy, files_below, list_file, merged, original, with_agreed_version,
  with_conflict,
}

test "the watcher merges a copy as it arrives, before or after its original" with scenarios {
  with_agreed_version(() => {
    process = start_command("watch q")
    files = [(original, anns), (bens_copy, bens)]
    for index in each([0, 1], [1, 0]) {
      wait(20s)
      write_file(files[index].0, files[index].1)
    }

    wait(2s)
    expect read_file(original) == merged and read_file(bens_copy) is none
    expect (read_file(list_file) else "").contains("bar 1, tempo: 104  OR  96")
    expect process.exit_code() is none
  })
}

test "the watcher remembers each save, and merges the one that the sync tool displaces"
    with scenarios {
  with_agreed_version(() => {
    _ = start_command("watch q")
    for text in [agreed.replace("fingering: 1", "fingering: 3"), bens] {
      write_file(original, text)
      wait(2s)
    }

    write_file(bens_copy, bens)
    write_file(original, anns)
    wait(2s)
    expect read_file(original) == merged
  })
}

test "the watcher says once that a copy is waiting, and merges it when its patience is over"
    with scenarios {
  with_agreed_version(() => {
    process = start_command("watch q")
    write_file(bens_copy, agreed + "  # breathe\n")
    wait(110s)
    expect read_file(original) == agreed and process.stderr().count("is waiting") == 1
    wait(20s)
    expect read_file(original) == agreed + "  # breathe\n"
  })
}

test "the watcher keeps to a patience that's shorter than a minute" with scenarios {
  with_agreed_version(() => {
    _ = start_command("watch q --patience 10s")
    write_file(bens_copy, agreed + "  # breathe\n")
    wait(15s)
    expect read_file(original) == agreed + "  # breathe\n"
  })
}

test "the watcher merges a copy when its patience ends, whatever else happens meanwhile" (
  seconds: u8,
  other_save_at: u8,
) with scenarios {
  with_agreed_version(() => {
    patience = Int(seconds) + 5
    _ = start_command("watch q --patience {patience}s")
    write_file(bens_copy, agreed + "  # breathe\n")
    pause = Int(other_save_at) % (patience - 2)
    wait(1s * pause)
    write_file("q/ravel.txt", agreed)
    wait(1s * (patience - 2 - pause))
    expect read_file(original) == agreed
    wait(5s)
    expect read_file(original) == agreed + "  # breathe\n"
  })
}

test "a second pencil refuses to work in the same folder" with scenarios {
  with_agreed_version(() => {
    _ = start_command("watch q")
    wait(1s)
    expect run_command(each("watch q", "merge q"))
      == CommandResult { exit_code: 1, stderr: "pencil: another pencil is using q\n" }
    expect run_command("list q").exit_code == 0
  })
}

test "a merge waits for its turn" with scenarios {
  with_conflict(() => {
    turn = main_host().run_function(() => io.lock("q/.pencil/") catch e { panic("{e}") })
    process = start_command("merge q")
    wait(5s)
    expect process.exit_code() is none and read_file(original) == anns

    _ = take turn
    wait(1s)
    expect process.exit_code() == 0 and read_file(original) == merged
  })
}

test "saves are remembered even where there's no turn to take" with scenarios {
  with_machine(files: [(original, agreed), ("q/.pencil", "mine")], () => {
    _ = run_command("merge q --memory m")
    expect files_below("m/").size == 1 and read_file(list_file) is not none
  })
}

test "two commands at once act as if one ran after the other" with scenarios {
  set_time_limit(120s)
  with_conflict(() => scenarios.check_concurrent("merge q", "merge q", reads: ["list q"], busy: [
    "another pencil",
  ]))
}
