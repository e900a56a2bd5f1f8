// pencil list FILE
import cli
import io
import ./discussion
import ./score

// Merges a sync tool's conflict copies of score markings, bar by bar.
type Command =
  | list(file: cli.File)  // print the bars to discuss

Command is cli.Cli

fn main() -> u8 {
  :list(file) = cli.read<Command>("pencil") catch e { return cli.report(e) }
  text = io.read_text(file.path()) catch e { return io.report(1, "pencil: {e}") }
  list = discussion.describe("{file}", score.parse(text).marks())
  io.write_stdout(list) catch e { return io.report(1, "pencil: {e}") }
  0
}
