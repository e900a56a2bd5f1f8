// The loop that sweeps the folder whenever the system says that something in it has changed.
import file_watch { TreeWatch }
import io
import system
import tasks
import ./names
import ./sweep { Sweeper }

// A sync tool delivers files in bursts, and an editor saves in several steps.
const quiet_time = 500ms
const longest_burst = 5s

// Runs until a signal ends the program. Fails if the folder is removed or moved.
pub fn watch(path: Path, sweeper: Sweeper) {
  // The watch begins before the first sweep, so that nothing can arrive unseen between the two.
  var tree = file_watch.watch_tree_filtered(path, [], is_ignored)
  Log.line("watching {path.display()}")

  var reported = Set<Text>()
  loop {
    left = sweeper.sweep()
    messages = left.waiting + left.failures
    for message in messages {
      if not reported.has(message) { Log.line("{system.unquoted_line(message)}") }
    }

    reported = Set.of(messages)
    if changes_within(edit tree, path, left.sweep_again_after) {
      tasks.limit_waits(longest_burst, () => {
        while changes_within(edit tree, path, quiet_time) {}
      })
    }
  }
}

fn is_ignored(path: [u8], is_folder: Bool) -> Bool {
  name = system.decode_file_name(path)
  if is_folder {
    names.is_hidden(names.split_path(name).1)
  } else {
    not names.may_hold_markings(name)
  }
}

// Which file changed doesn't matter, since a sweep looks at them all. That covers lost events too.
fn changes_within(edit tree: TreeWatch, path: Path, time: Duration) -> Bool {
  changes = tasks.limit_waits(time, () => tree.next_skipping(is_ignored)) else return false
  if changes.any(change => change.kind is :watch_ended) { fail io.error(path, :missing) }
  true
}
