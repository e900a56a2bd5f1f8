// What the scenes about sheets share.
import server/scenarios { CommandResult, run_command, write_file }
import ./helpers { cats_copy, file_of, list_of, listed, original_text, save_and_merge }

pub fn run_sheet() -> CommandResult { run_command("settle q sheet.txt") }

pub fn settle_by(sheet: Str) -> CommandResult {
  write_file("sheet.txt", sheet)
  run_sheet()
}

// Each refusal is a line number and a reason.
pub fn summary(settled: Int, already: Int = 0, refusals: [(Int, Str)] = []) -> CommandResult {
  CommandResult {
    exit_code: if refusals.is_empty() { 0 } else { 1 },
    stdout: "{settled} settled, {already} already settled, {refusals.size} refused\n",
    stderr: refusals.map(((number, reason)) => "line {number} is refused: {reason}\n").join(""),
  }
}

pub const no_value = "it has no value"
pub const no_list_line = "it isn't just below a line of the list"
pub const no_file = "it isn't under a file that the list covers"
pub const contradicted = "another decision gives that marking a different value"
pub const out_of_date = "its line isn't on today's list"
pub const nothing_won = "its line is a disagreement, so no tempo has won"
pub const not_shown = "its file has a dropped tempo that the sheet doesn't show"
pub const slip_for_keep = "it looks like a slip for (keep), which has to be written just so"
pub const slip_for_erased = "it looks like a slip for (erased), which has to be written just so"

// These lines of the list are in `file_of`'s shorthand.
pub const tempo_line = ">bar 1, tempo: 104  OR  96"
pub const bowing_line = ">bar 1, cello bowing: hooked  OR  up"
pub const dropped_80 = ">bar 2, a merge dropped tempo: 80  NOW  96"
pub const dropped_88 = ">bar 2, a merge dropped tempo: 88  NOW  96"

pub const usual_sheet = file_of("haydn.txt / {tempo_line} / => 100 / {bowing_line} / => up")
pub const as_decided = file_of("bar 1 / >tempo: 100 / >cello bowing: up")
pub const third_tempo = file_of("bar 1 / >tempo: 112 / >cello bowing: down")

pub const two_dropped =
  file_of("bar 2 / >tempo: 96 / ># a merge dropped tempo: 80 / ># a merge dropped tempo: 88")

pub fn expect_settlement_to_meet_one_by_hand(by_hand: Str) {
  write_file(cats_copy, original_text())
  save_and_merge(by_hand, file_of("bar 1 / >tempo: 104 / >? cello bowing: up"))
  expect listed() == list_of(["bar 1, cello bowing: hooked  OR  up"])
}
