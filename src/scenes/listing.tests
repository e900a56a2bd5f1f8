// The list of bars to discuss, as it's printed and saved.
import file_details
import io
import server/scenarios { CommandResult, main_host, read_file, run_command, wait, write_file }
import ./helpers {
  agreed, list_file, list_heading, listed, merge, merged, original, with_agreed_version,
  with_conflict,
}

test "a disagreement is on the list until someone settles it" with scenarios {
  with_conflict(() => {
    expect run_command("list q").stdout
      == list_heading + "Not merged yet: haydn (Ben's conflicted copy).txt\n"

    _ = merge()
    list = list_heading + "haydn.txt\n  bar 1, tempo: 104  OR  96\n"
    expect run_command("list q") == CommandResult { stdout: list }
    expect (read_file(list_file) else "").starts_with(list)

    write_file(original, merged.replace("  ? tempo: 104\n", ""))
    _ = merge()
    expect (read_file(list_file) else "").starts_with(list_heading + "None.\n")
  })
}

test "a tempo that's settled as erased leaves the list, though its bar has another" with scenarios {
  with_agreed_version(() => {
    write_file(original, "bar 1\n  tempo: 80\n  ? cello tempo: (erased)\n")
    expect listed() == "None.\n"
  })
}

test "a file that can't be read is on the list" with scenarios {
  with_agreed_version(() => {
    main_host().run_function(() => file_details.chmod("q/haydn.txt", 0) catch e { panic("{e}") })
    expect run_command("list q").stdout == list_heading + "Can't read haydn.txt: access is denied\n"
  })
}

test "a folder that can't be read is on the list, and doesn't hold up a merge" with scenarios {
  with_conflict(() => {
    write_file("q/bach/1.txt", agreed)
    main_host().run_function(() => file_details.chmod("q/bach", 0) catch e { panic("{e}") })
    expect merge().exit_code == 1 and read_file(original) == merged
    expect listed()
      == "Can't read \"q/bach\": access is denied\n\nhaydn.txt\n  bar 1, tempo: 104  OR  96\n"
  })
}

test "a file with stray bytes still has its disagreements listed, safely" with scenarios {
  with_agreed_version(() => {
    write_file(original, concat(["bar 1\n  tempo: 80\n  tempo: 96\u{1b}\n  # caf", [0xe9]]))
    expect listed().starts_with("haydn.txt\n  bar 1, tempo: 80  OR  96") and not listed().has(0x1b)
  })
}

fn list_modified() -> Text {
  main_host().run_function(() => {
    found = io.stat("q/bars-to-discuss.txt") catch e { panic("{e}") }
    "{(found else panic("there's a list")).modified.moment()}"
  })
}

test "a list that hasn't changed isn't written, so the sync tool has nothing to send"
    with scenarios {
  with_agreed_version(() => {
    before = list_modified()
    wait(1m)
    expect merge() == CommandResult {} and list_modified() == before
  })
}

test "a player's own file isn't overwritten by the list" with scenarios {
  with_agreed_version(() => {
    write_file(list_file, "my notes")
    expect merge().exit_code == 1 and read_file(list_file) == "my notes"
  })
}
