// What the scenes share. They run the real main on a simulated machine, whose shared folder is q.
// Every file here is given as its text, which `file_of` can make from one line.
import sim
import server/scenarios { CommandResult, main_host, read_file, run_command, write_file }
import ../main { with_machine }
import ../score

// Returns the text of a file or a sheet that's written on one line. " / " separates its lines, and
// a ">" that begins one is an indent. No other helper takes this shorthand.
pub fn file_of(shorthand: Str) -> Text {
  lines = shorthand.split_text(" / ").map(line => {
    if line.strip_prefix(">") is some(indented) { "  {indented}\n" } else { "{line}\n" }
  })

  lines.join("")
}

pub fn without_lines(text: Str, word: Str) -> Text {
  text.lines().filter(line => not line.contains(word)).map(line => "{line}\n").join("")
}

pub type RemarkCount = Int where 0 <= it <= 2

pub fn remarks(count: RemarkCount, about: Str) -> Text {
  List.filled_by(count, number => "  # {about} {number}\n").join("")
}

pub const original = "q/haydn.txt"
pub const list_file = "q/bars-to-discuss.txt"

// Copies are merged in the order of their names.
pub const bens_copy = "q/haydn (Ben's conflicted copy).txt"
pub const cats_copy = "q/haydn (Cat's conflicted copy).txt"
pub const dees_copy = "q/haydn (Dee's conflicted copy).txt"

pub const agreed = "bar 1\n  tempo: 80\n  cello bowing: down\nbar 2\n  viola fingering: 1\n"
pub const anns = "bar 1\n  tempo: 96\n  cello bowing: up\nbar 2\n  viola fingering: 1\n"
pub const bens = "bar 1\n  tempo: 104\n  cello bowing: down\nbar 2\n  viola fingering: 3\n"
pub const cats = "bar 1\n  tempo: 88\n  cello bowing: down\nbar 3\n  violin bowing: up\n"

pub const merged =
  "bar 1\n  ? tempo: 104\n  ? tempo: 96\n  cello bowing: up\nbar 2\n  viola fingering: 3\n"

pub const opening = "bar 1\n  cello bowing: down\n"

pub const slow_and_down = file_of("bar 1 / >tempo: 80 / >cello bowing: down")
pub const walking_and_up = file_of("bar 1 / >tempo: 96 / >cello bowing: up")
pub const fast_and_hooked = file_of("bar 1 / >tempo: 104 / >cello bowing: hooked")

pub fn merge() -> CommandResult { run_command("merge q") }

pub fn merge_everything() {
  expect run_command("merge q --patience 0s").exit_code == 0 and files_below("q/haydn").size == 1
}

pub fn save_and_merge(path: Str, text: Str) {
  write_file(path, text)
  merge_everything()
}

// This is more than a merge has, so that none is left out.
pub const file_operations = 400

// Runs a command, and does something just before one of its file operations. Returns false if the
// command was over by then.
pub fn interrupt(
  command: concurrent fn() -> CommandResult,
  interruption: concurrent fn(),
  operations: Int = file_operations,
) -> Bool {
  operation = each(1..=operations)
  (_, done) = sim.pause_at_file_operation(operation, 1m, command, _ => interruption())
  if operation == operations { expect done is none }
  done is not none
}

// Runs a scene in which the original has this text, and pencil has seen it.
pub fn with_original(text: Str, scene: fn()) {
  with_machine(settings: ["HOME=home"], files: [(original, text)], () => {
    expect merge() == CommandResult {} and files_below("q/haydn").size == 1
    scene()
  })
}

pub fn with_agreed_version(scene: fn()) { with_original(agreed, scene) }

pub fn with_conflict(scene: fn()) {
  with_agreed_version(() => {
    write_file(original, anns)
    write_file(bens_copy, bens)
    scene()
  })
}

// Runs a scene just after two files that both started from `opening` have been merged.
pub fn with_merge_of(ours: Str, theirs: Str, scene: fn()) {
  with_original(opening, () => {
    write_file(original, ours)
    write_file(bens_copy, theirs)
    merge_everything()
    scene()
  })
}

pub fn with_two_disagreements(scene: fn()) {
  with_original(slow_and_down, () => {
    write_file(original, walking_and_up)
    save_and_merge(bens_copy, fast_and_hooked)
    scene()
  })
}

pub fn original_text() -> Text { read_file(original) else panic("the original is there") }

pub fn files_below(folder: Str) -> Map<Text, List<u8>> {
  main_host().edit_disk(disk => disk.files.filter((path, _) => path.starts_with(folder)))
}

pub fn is_put_away(text: Str) -> Bool {
  files_below("q/.pencil/put-away/").any((_, contents) => contents == text.bytes)
}

pub const list_heading = "Bars to discuss at the next rehearsal\n\n"

pub fn listed() -> Text { run_command("list q").stdout.trim_prefix(list_heading) }

pub fn list_of(lines: [Str]) -> Text { "haydn.txt\n" + lines.map(line => "  {line}\n").join("") }

pub fn expect_saved_list(list: Str) {
  expect (read_file(list_file) else "").starts_with("{list_heading}{list}\nTo settle one")
}

pub fn expect_markings(text: Str) {
  expect score.parse(original_text()).marks() == score.parse(text).marks()
}

pub fn expect_no_change_from(path: Str, text: Str) {
  before = (read_file(original), read_file(list_file))
  write_file(path, text)
  merge_everything()
  expect (read_file(original), read_file(list_file)) == before and is_put_away(text)
}
