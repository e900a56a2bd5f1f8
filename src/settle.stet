// Carrying out a sheet. It takes a turn between sweeps, and reads, replaces and remembers a score
// just as they do. It also goes by what's on the disk, so it's always safe to run again.
part of sweep

import printf
import ./names
import ./settlement { Refusal, Verdict }
import ./sheet { Decision, Sheet }

pub data Report {
  settled: Int = 0,
  already_settled: Int = 0,
  refusals: List<(Int, Text)> = [],  // each decision's line number, and the reason
  failures: List<Text> = [],
}

fn Report.add(edit self, decision: Decision, verdict: Verdict) {
  match verdict {
    :accepted(_) | :all_kept => @settled += 1
    :already_settled => @already_settled += 1
    :refused(refusal) => @refuse([decision], refusal.reason)
  }
}

fn Report.refuse(edit self, decisions: [Decision], reason: Str) {
  for decision in decisions { @refusals.push((decision.line_number, reason)) }
}

// `is_sheet` says whether a file in the folder is the sheet itself, which mustn't change.
pub fn Sweeper.settle(self, sheet: Sheet, is_sheet: fn(Str) -> Bool fails io.Error) -> Report {
  _turn = @folder.take_turn()

  // A save that an earlier run was holding comes back as a copy, and has to be found as one.
  @folder.release_held()

  // The list doesn't cover a folder that can't be read, and says so itself.
  originals = shared_folder.find_originals(@folder.files, _ => {})
  by_printed_name = originals.keys().group_by(original => printf.replace_control_chars(original))

  var report = Report {}
  for file, own in sheet.decisions.group_by(decision => decision.file) {
    some([original]) = by_printed_name.get(file) else {
      for decision in own {
        report.add(decision, :refused(settlement.refusal_without_file(decision)))
      }

      continue
    }

    {
      if not originals[original].is_empty() {
        report.refuse(own, Refusal.unmerged_copy.reason)
      } else if is_sheet(original) {
        report.refuse(own, Refusal.own_sheet.reason)
      } else {
        @settle_file(original, own, sheet.shown.get(file) else [], edit report)
      }
    } catch e {
      report.refuse(own, "can't settle {original}: {e}")
    }
  }

  {
    agenda.publish(@folder.files, agenda.of_folder(@folder.files))
    @folder.make_durable(names.agenda)  // A run that was stopped may have left it unsynced.
  } catch e {
    report.failures.push("can't write the list of bars: {e}")
  }

  report.refusals.sort()
  report
}

// If this fails, it has added nothing to the report.
fn Sweeper.settle_file(
  self,
  original: Str,
  decisions: [Decision],
  shown: [Text],
  edit report: Report,
) {
  claim SharedFolder.replace.calls.size <= 1

  // The score is only replaced if it still has the text that the decisions were judged against, and
  // only by one that has all of their changes and no others.
  claim before SharedFolder.replace(_, path, was, now) {
    path == original and any settlement.settle(judged, _, _, _) returned decided {
      identical(judged, score.parse(was).marks())
        and score.parse(now).marks() == marks.with_changes(judged, decided.changes)
    }
  }

  ours = @read(original) else return report.refuse(decisions, Refusal.unfinished.reason)
  found = settlement.settle(ours.score.marks(), ours.score.has_bars(), decisions, shown)

  // What's already settled is remembered too, since the run that wrote it may have been stopped.
  if found.verdicts.any(verdict => verdict is not :refused(_)) {
    var remembered = @memory_with(original, ours)
    text = if found.changes.is_empty() { copy ours.text } else { ours.score.settled(found.changes) }
    if text != ours.text {
      @update(original, ours, text, score.parse(text).marks(), edit remembered) catch e {
        if @folder.read_finished(original) != text { fail e }
        report.failures.push("can't finish settling {original}, so run the sheet again: {e}")
      }
    }
  }

  for at, decision in decisions { report.add(decision, found.verdicts[at]) }
}
