// The command line. The other tests that run the real main are in scenes/, a file for each subject.
import server/scenarios { CommandResult, run_command }
import ./scenes/helpers { agreed, files_below, merge, original, with_agreed_version }

// Runs a scene on a new machine that has pencil. Each file is a path and its contents.
pub fn with_machine(settings: [Str] = [], files: [(Str, [u8])] = [], scene: fn()) {
  scenarios.run(main, autostart: false, settings: settings, files: files, scene)
}

test "a wrong command line or a missing folder is reported" with scenarios {
  with_agreed_version(() => {
    expect run_command("merge").exit_code == 2
    expect run_command("merge nowhere")
      == CommandResult { exit_code: 1, stderr: "pencil: \"nowhere\": no such file or folder\n" }
  })
}

test "a negative patience or a missing HOME is reported, and adds nothing to the folder"
    with scenarios {
  with_machine(files: [(original, agreed)], () => {
    refused = run_command("merge q --patience=-1s")
    expect refused.exit_code == 2
      and refused.stderr.contains("--patience has to be a length of time")
    expect merge()
      == CommandResult { exit_code: 1, stderr: "pencil: HOME isn't set, so pass --memory\n" }
    expect files_below("q/").keys() == [original]
  })
}
