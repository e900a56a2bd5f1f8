// These tests run the real main on a simulated machine.
import server/scenarios { CommandResult, run_command }

test "list prints the bars to discuss" with scenarios {
  scenarios.run(main, autostart: false, files: [("a.txt", "bar 1\ntempo: 80\ntempo: 96\n")], () => {
    expect run_command("list a.txt")
      == CommandResult { stdout: "a.txt\n  bar 1, tempo: 80  OR  96\n" }
  })
}
