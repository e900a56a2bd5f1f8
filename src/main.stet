// pencil watch FOLDER
// pencil merge FOLDER
// pencil list FOLDER
import cli
import error
import io
import settings
import system
import ./agenda
import ./memory_store { MemoryStore }
import ./shared_folder { SharedFolder }
import ./sweep { Sweeper }
import ./watcher

// merge_copy's claim says when a copy may be put away, and nothing else may do it.
claim never uses SharedFolder.put_away except [Sweeper.merge_copy]

// The same goes for write_merge's claims, and replacing an original.
claim never uses SharedFolder.replace except [Sweeper.write_merge]

// Merges a sync tool's conflict copies of score markings, bar by bar.
type Command =
  | watch(folder: cli.File, Options)  // merge conflict copies as they arrive
  | merge(folder: cli.File, Options)  // merge the conflict copies that are there now
  | list(folder: cli.File)            // print the bars to discuss

data Options {
  memory: cli.File?,        // where to remember versions, in place of ~/.local/state/pencil
  patience: Patience = 2m,  // how long a copy waits for an original that looks out of date
}

type Patience = Duration where it >= 0s, "can't be negative"

Command is cli.Cli

Options is cli.Cli {
  memory as "--memory FOLDER", patience as "--patience DURATION"
}

fn memory_place(options: Options) -> Path {
  options.memory?.path()
    else settings.path("XDG_STATE_HOME/pencil")
    else settings.path("HOME/.local/state/pencil")
    else fail error.other("HOME isn't set, so pass --memory")
}

// Runs `work` while no other pencil on this machine is changing the folder.
fn with_sweeper<E>(path: Path, options: Options, work: fn(Sweeper) -> u8 fails E) -> u8 {
  folder = SharedFolder.open(path)
  _lock = folder.files.lock(0s) catch io.Error { reason: :busy, .. } {
    return io.report(1, "pencil: another pencil is using {path.display()}")
  }

  memories = MemoryStore.open(memory_place(options), path)
  sweeper = Sweeper { folder, memories, patience: options.patience }
  work(sweeper)
}

// Stopping at any point is as safe as a crash, so there's nothing to clean up.
fn watch(path: Path, options: Options) -> u8 {
  with_sweeper(path, options, sweeper => {
    watcher.watch(path, sweeper)
    0
  })
}

fn merge_once(sweeper: Sweeper) -> u8 {
  left = sweeper.sweep()
  for message in left.waiting + left.failures { Log.line("{system.unquoted_line(message)}") }
  if left.failures.is_empty() { 0 } else { 1 }
}

fn print_list(path: Path) -> u8 {
  io.write_stdout(agenda.of_folder(io.Folder.open_to_read(path)))
  0
}

fn run(command: Command) -> u8 {
  match command {
    :watch(folder, options) => watch(folder.path(), options)
    :merge(folder, options) => with_sweeper(folder.path(), options, merge_once)
    :list(folder) => print_list(folder.path())
  }
}

fn main() -> u8 {
  command = cli.read<Command>("pencil") catch e { return cli.report(e) }
  run(command) catch e { io.report(1, "pencil: {e}") }
}
