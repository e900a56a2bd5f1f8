// pencil watch FOLDER
// pencil merge FOLDER
// pencil list FOLDER
// pencil settle FOLDER SHEET
import cli
import error
import io
import settings
import system
import ./agenda
import ./memory_store { MemoryStore }
import ./shared_folder { SharedFolder }
import ./names
import ./sheet
import ./sweep { Sweeper }
import ./watcher

// merge_copy's claim says when a copy may be put away, and nothing else may do it.
claim never uses SharedFolder.put_away except [Sweeper.merge_copy]

// The same goes for the claims of write_merge and settle_file, and replacing an original.
claim never uses SharedFolder.replace except [Sweeper.write_merge, Sweeper.settle_file]

// Merges a sync tool's conflict copies of score markings, bar by bar.
type Command =
  | watch(folder: cli.File, Options)  // merge conflict copies as they arrive
  | merge(folder: cli.File, Options)  // merge the conflict copies that are there now
  | list(folder: cli.File)  // print the bars to discuss
  | settle(folder: cli.File, sheet: cli.File, SettleOptions)  // carry out a sheet of decisions

data Options {
  memory: cli.File?,        // where to remember versions, in place of ~/.local/state/pencil
  patience: Patience = 2m,  // how long a copy waits for an original that looks out of date
}

data SettleOptions {
  memory: cli.File?,  // where to remember versions, in place of ~/.local/state/pencil
}

type Patience = Duration where it >= 0s, "can't be negative"

Command is cli.Cli

Options is cli.Cli {
  memory as "--memory FOLDER", patience as "--patience DURATION"
}

SettleOptions is cli.Cli { memory as "--memory FOLDER" }

fn memory_place(chosen: cli.File?) -> Path {
  chosen?.path()
    else settings.path("XDG_STATE_HOME/pencil")
    else settings.path("HOME/.local/state/pencil")
    else fail error.other("HOME isn't set, so pass --memory")
}

// Runs `work` while no other pencil on this machine is watching or merging in the folder.
fn with_sweeper<E>(path: Path, options: Options, work: fn(Sweeper) -> u8 fails E) -> u8 {
  folder = SharedFolder.open(path)
  _lock = folder.files.lock(0s) catch io.Error { reason: :busy, .. } {
    return io.report(1, "pencil: another pencil is using {path.display()}")
  }

  memories = MemoryStore.open(memory_place(options.memory), path)
  sweeper = Sweeper { folder, memories, patience: options.patience }
  work(sweeper)
}

// Stopping at any point is as safe as a crash, so there's nothing to clean up.
fn watch(path: Path, options: Options) -> u8 {
  with_sweeper(path, options, sweeper => {
    watcher.watch(path, sweeper)
    0
  })
}

fn merge_once(sweeper: Sweeper) -> u8 {
  left = sweeper.sweep()
  for message in left.waiting + left.failures { Log.line("{system.unquoted_line(message)}") }
  if left.failures.is_empty() { 0 } else { 1 }
}

fn print_list(path: Path) -> u8 {
  io.write_stdout(agenda.of_folder(io.Folder.open_to_read(path)))
  0
}

fn settle(path: Path, sheet_path: Path, options: SettleOptions) -> u8 {
  text = io.read_text(sheet_path)
  if text.has(0) { fail io.error(sheet_path, :not_utf8) }
  if is_file_in(path, names.agenda, sheet_path) {
    return io.report(1, "pencil: the saved list gets rewritten, so decide on a copy of it")
  }

  written = sheet.parse(text)
  if written.decisions.is_empty() {
    return io.report(1, "pencil: {sheet_path.display()} has no decisions")
  }

  folder = SharedFolder.open(path)
  sweeper = Sweeper { folder, memories: MemoryStore.open(memory_place(options.memory), path) }
  report = sweeper.settle(written, name => is_file_in(path, name, sheet_path))

  messages = report.refusals.map(((number, reason)) => "line {number} is refused: {reason}")
    + report.failures
  for message in messages { Log.line("{system.unquoted_line(message)}") }
  refused = report.refusals.size
  io.write_stdout(
    "{report.settled} settled, {report.already_settled} already settled, {refused} refused\n"
  )
  if messages.is_empty() { 0 } else { 1 }
}

// Returns true if `file` is the one that has this name in the folder.
fn is_file_in(folder: Path, name: Str, file: Path) -> Bool {
  folder.inside(name) is some(named) and io.is_same_file(named, file)
}

fn run(command: Command) -> u8 {
  match command {
    :watch(folder, options) => watch(folder.path(), options)
    :merge(folder, options) => with_sweeper(folder.path(), options, merge_once)
    :list(folder) => print_list(folder.path())
    :settle(folder, sheet_file, options) => settle(folder.path(), sheet_file.path(), options)
  }
}

fn main() -> u8 {
  command = cli.read<Command>("pencil") catch e { return cli.report(e) }
  run(command) catch e { io.report(1, "pencil: {e}") }
}
