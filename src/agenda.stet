// The list of bars to discuss for a whole folder, and the file that shows it to the players.
import io
import printf
import ./discussion
import ./merge { is_tempo_remark }
import ./names
import ./score
import ./shared_folder

const heading = "Bars to discuss at the next rehearsal\n"

const instructions = """
  To settle one, delete the line that lost from the file of markings.
  To clear a dropped tempo, delete its "# a merge dropped" remark from that file.
  Or save a copy of this list under another name, as a sheet for your decisions.
  Below each line that you decide, add a line such as "=> 100" or "=> (erased)".
  If the tempo that won is right, add "=> (keep)" below the dropped tempo's line.
  Or add it just below a file's name, for all its dropped tempos, and leave their lines there.
  Then "pencil settle FOLDER SHEET" carries them all out.
  pencil rewrites this list, so don't edit it.
  """

// A file that can't be read is listed too, since it may hide a disagreement.
pub fn of_folder(files: io.Folder) -> Text {
  var parts = List<Text>()
  originals = shared_folder.find_originals(files, e => parts.push("Can't read {e}\n"))
  for original, copies in originals {
    part = part_for(files, original) catch e { "Can't read {original}: {e.reason}\n" }
    if not part.is_empty() { parts.push(part) }
    for conflict_copy in copies { parts.push("Not merged yet: {conflict_copy}\n") }
  }

  text = if parts.is_empty() { "None.\n" } else { parts.join("\n") }
  heading + "\n" + text.lines().map(line => "{printf.replace_control_chars(line)}\n").join("")
}

fn part_for(files: io.Folder, original: Str) -> Text {
  contents = files.read(original) catch io.Error { reason: :missing, .. } { return "" }
  found = score.parse(contents.utf8_lossy())

  // A long file of notes isn't worth gathering.
  if not found.has_bars() and found.marks_where(is_tempo_remark).is_empty() { return "" }
  discussion.describe(original, found.marks(), found.has_bars())
}

// Saves the list in the folder, unless it's there already. Fails with :exists if a file that we
// didn't write has its name.
pub fn publish(files: io.Folder, list: Str) {
  text = "{list}\n{instructions}\n"
  before = files.read(names.agenda) catch io.Error { reason: :missing, .. } { [] }
  if before == text.bytes { return }
  if not before.is_empty() and not before.contains(heading.trim()) {
    fail files.error(names.agenda, :exists)
  }

  files.save(names.agenda, text)
}
