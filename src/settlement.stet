// Judging a sheet's decisions about one file against the markings that it has now.
import printf { replace_control_chars }
import ./discussion { dropped_tempo, line_for, listed_slots, marking_of }
import ./list_line
import ./marks { Marks, Slot, Values, says, values_at, with_changes }
import ./merge { erased, is_tempo_remark }
import ./sheet { Answer, Decision, keep }

pub table Refusal | reason: Str {
  no_value        | "it has no value"
  slip_for_keep   | "it looks like a slip for (keep), which has to be written just so"
  slip_for_erased | "it looks like a slip for (erased), which has to be written just so"
  no_list_line    | "it isn't just below a line of the list"
  no_file         | "it isn't under a file that the list covers"
  own_sheet       | "its file is the sheet itself"
  unmerged_copy   | "its file has a copy that isn't merged yet"
  unfinished      | "its file hasn't arrived in full"
  no_marking      | "its remark names no marking, so it can only be (erased)"
  nothing_won     | "its line is a disagreement, so no tempo has won"
  contradicted    | "another decision gives that marking a different value"
  out_of_date     | "its line isn't on today's list"
  not_shown       | "its file has a dropped tempo that the sheet doesn't show"
}

// `all_kept` accepts a `keep` for the whole file.
pub type Verdict = accepted(listed: Slot) | all_kept | already_settled | refused(Refusal)

// There's a verdict for each decision. A slot that's to be removed has no values in `changes`.
pub data Settlement { verdicts: List<Verdict>, changes: Marks }

// Whether this decision is written under this slot's line, as today's list prints it.
spec fn is_under(decision: Decision, all: Marks, listed: Slot) -> Bool {
  decision.list_line == replace_control_chars(line_for(all, listed))
}

// Whether one of these lines gives this remark's bar and words, with nothing after them but a
// "NOW".
spec fn is_shown(shown: [Text], remark: Slot) -> Bool {
  start = replace_control_chars(dropped_tempo(remark))
  any line in shown {
    line == start or line.starts_with("{start}  NOW  ") or line.starts_with("{start} NOW ")
  }
}

spec fn is_about(listed: Slot, slot: Slot) -> Bool { slot == listed or marking_of(listed) == slot }

// Whether a decision with this verdict may change this slot.
spec fn covers(all: Marks, verdict: Verdict, decided: Answer, slot: Slot) -> Bool {
  match verdict {
    :accepted(listed) if decided is :keep => slot == listed and slot.kind is :remark
    :accepted(listed) => is_about(listed, slot)
    :all_kept => all.has(slot) and is_tempo_remark(slot)
    else => false
  }
}

spec fn deletes(changes: Marks, remark: Slot) -> Bool {
  changes.get(remark) is some(left) and left.is_empty()
}

// Whether the changes delete any remark that was listed and, unless the answer is `keep`, leave the
// marking with no value but the one that was decided.
spec fn carries_out(changes: Marks, listed: Slot, decided: Answer) -> Bool {
  (if listed.kind is :remark { deletes(changes, listed) })
    and (if decided is not :keep and marking_of(listed) is some(marking) {
      changes.has(marking) and every value: Text {
        says(changes, marking, value) == (decided is :value(given) and value == given)
      }
    })
}

spec fn refuses_mistake(verdict: Verdict, decided: Answer) -> Bool {
  (if decided is :missing { verdict is :refused(:no_value) })
    and (if decided is :slip_for_keep { verdict is :refused(:slip_for_keep) })
    and (if decided is :slip_for_erased { verdict is :refused(:slip_for_erased) })
}

// `shown` has all of the sheet's list lines for this file.
pub fn settle(all: Marks, has_bars: Bool, decisions: [Decision], shown: [Text]) -> Settlement {
  claim result.verdicts.size == decisions.size

  // A decision is only accepted under a line of today's list, and then it's carried out in full.
  claim every at, verdict in result.verdicts {
    if verdict is :accepted(listed) {
      listed_slots(all, has_bars).has(listed)
        and is_under(decisions[at], all, listed)
        and carries_out(result.changes, listed, decisions[at].answer)
    }
  }

  // Or it's `keep` below the file's name, and then every dropped tempo's remark goes.
  claim every at, verdict in result.verdicts {
    if verdict is :all_kept {
      decisions[at].is_below_name and decisions[at].answer is :keep and every slot, _ in all {
        if is_tempo_remark(slot) { deletes(result.changes, slot) }
      }
    }
  }

  // Nothing else changes.
  claim every slot, _ in result.changes {
    any at, verdict in result.verdicts { covers(all, verdict, decisions[at].answer, slot) }
  }

  // Only a decision that isn't `keep` can change a marking.
  claim every slot, _ in result.changes {
    slot.kind is :remark or any decision in decisions {
      decision.answer is not :keep and any listed: Slot {
        is_under(decision, all, listed) and marking_of(listed) == slot
      }
    }
  }

  // `keep` is never written as a value.
  claim every slot: Slot { not says(result.changes, slot, keep) }

  // A slip or a missing value is refused, so it changes nothing.
  claim every at, verdict in result.verdicts { refuses_mistake(verdict, decisions[at].answer) }

  // No remark is added.
  claim every slot: Slot, value: Text {
    if slot.kind is :remark and says(with_changes(all, result.changes), slot, value) {
      says(all, slot, value)
    }
  }

  // Nobody loses a value or a remark that wasn't written on a line which they decided. A `keep`
  // below the file's name decides the dropped tempos that the sheet shows.
  claim every slot: Slot, value: Text {
    if says(all, slot, value) and not says(with_changes(all, result.changes), slot, value) {
      any decision in decisions {
        (decision.keeps_all() and is_tempo_remark(slot) and is_shown(shown, slot))
          or any listed: Slot {
            is_under(decision, all, listed)
              and is_about(listed, slot)
              and line_for(all, listed)
                .contains(if slot.kind is :remark { slot.name.trim_prefix("# ") } else { value })
          }
      }
    }
  }

  verdicts = verdicts_on(all, has_bars, decisions, shown)
  Settlement { changes: changes_for(all, decisions, verdicts), verdicts }
}

// Whether the accepted decisions give each marking only one value. A `keep` gives none.
spec fn are_consistent(decisions: [Decision], verdicts: [Verdict]) -> Bool {
  verdicts.size == decisions.size and every first in 0..verdicts.size, second in 0..verdicts.size {
    if verdicts[first] is :accepted(one)
        and verdicts[second] is :accepted(other)
        and marking_of(one) is some(marking)
        and marking_of(other) == marking
        and decisions[first].answer is not :keep
        and decisions[second].answer is not :keep {
      decisions[first].answer == decisions[second].answer
    }
  }
}

fn verdicts_on(all: Marks, has_bars: Bool, decisions: [Decision], shown: [Text]) -> List<Verdict> {
  claim are_consistent(decisions, result)
  claim every at, verdict in result {
    if verdict is :accepted(listed) {
      listed_slots(all, has_bars).has(listed)
        and is_under(decisions[at], all, listed)
        and (if decisions[at].answer is :keep { listed.kind is :remark })
    }
  }

  claim every at, verdict in result { refuses_mistake(verdict, decisions[at].answer) }

  claim every at, verdict in result {
    if verdict is :all_kept { decisions[at].keeps_all() and shows_all(shown, all) }
  }

  judge = Judge.new(all, has_bars)
  subjects = decisions.map(decision => judge.subject_of(decision))
  proposed = proposed_values(decisions, subjects)
  on_keeping_all = verdict_on_keeping_all(all, shown)
  List.filled_by(decisions.size, at => {
    if decisions[at].keeps_all() {
      on_keeping_all
    } else {
      judge.verdict_on(decisions[at], subjects[at], proposed)
    }
  })
}

spec fn shows_all(shown: [Text], all: Marks) -> Bool {
  every slot, _ in all {
    if is_tempo_remark(slot) { is_shown(shown, slot) }
  }
}

// Nobody has discussed a tempo that was dropped after the sheet was copied, so it has to stay
// listed.
fn verdict_on_keeping_all(all: Marks, shown: [Text]) -> Verdict {
  claim result is not :accepted(_)
  claim if result is :all_kept { shows_all(shown, all) }

  remarks = all.keys().filter(is_tempo_remark)
  if remarks.is_empty() { return :already_settled }

  seen = Set.of(shown.map(line => list_line.without_now(line)))
  if remarks.all(remark => seen.has(replace_control_chars(dropped_tempo(remark)))) {
    :all_kept
  } else {
    :refused(:not_shown)
  }
}

fn changes_for(all: Marks, decisions: [Decision], verdicts: [Verdict]) -> Marks {
  proved require are_consistent(decisions, verdicts)
  claim every at, verdict in verdicts {
    if verdict is :accepted(listed) { carries_out(result, listed, decisions[at].answer) }
  }

  claim if verdicts.has(:all_kept) {
    every slot, _ in all {
      if is_tempo_remark(slot) { deletes(result, slot) }
    }
  }

  claim every slot, _ in result {
    any at, verdict in verdicts { covers(all, verdict, decisions[at].answer, slot) }
  }

  var changes: Marks = Map()
  for at, verdict in verdicts {
    invariant every done in 0..at {
      if verdicts[done] is :accepted(listed) {
        carries_out(changes, listed, decisions[done].answer)
      }
    }

    invariant every slot, _ in changes {
      any index, given in verdicts { covers(all, given, decisions[index].answer, slot) }
    }

    :accepted(listed) = verdict else continue
    if listed.kind is :remark { changes[listed] = Set() }
    if decisions[at].answer is not :keep and marking_of(listed) is some(marking) {
      changes[marking] = values_for(decisions[at].answer)
    }
  }

  if verdicts.has(:all_kept) {
    for slot, _ in all {
      invariant every done, _ in all {
        if is_tempo_remark(done) and not _rest.has(done) { deletes(changes, done) }
      }

      if is_tempo_remark(slot) { changes[slot] = Set() }
    }
  }

  changes
}

// Returns the first thing that's wrong with a decision, whatever its file holds.
fn flaw_in(decision: Decision) -> Refusal? {
  match decision.answer {
    :missing => :no_value
    :slip_for_keep => :slip_for_keep
    :slip_for_erased => :slip_for_erased
    :keep | :erase | :value(_) => if decision.list_line is none and not decision.keeps_all() {
      :no_list_line
    } else {
      none
    }
  }
}

pub fn refusal_without_file(decision: Decision) -> Refusal { flaw_in(decision) else :no_file }

// Returns what an answer that changes a marking leaves it with.
fn values_for(decided: Answer) -> Values {
  if decided is :value(value) { Set.of([value]) } else { Set() }
}

// A file's markings, and what today's list says about them.
type Judge { all: Marks, has_bars: Bool, listed: Set<Slot>, by_printed_name: Map<Slot, Slot> }

fn Judge.new(all: Marks, has_bars: Bool) -> Judge {
  by_printed_name =
    Map.of(all.keys(), slot => (Slot { ..slot, name: replace_control_chars(slot.name) }, slot))
  Judge { all, has_bars, listed: Set.of(listed_slots(all, has_bars)), by_printed_name }
}

// Returns the slot whose line the decision is under, which needn't be on the list any more.
fn Judge.subject_of(self, decision: Decision) -> Slot? {
  slots = list_line.slots_named_by(try decision.list_line)
  for slot in slots {
    if @by_printed_name.get(slot) is some(found) { return found }
  }

  slots.last()
}

// The different answers that would change each marking.
type Proposals = Map<Slot, Set<Answer>>

fn proposed_values(decisions: [Decision], subjects: [Slot?]) -> Proposals {
  require subjects.size == decisions.size
  claim every at, decision in decisions {
    if decision.answer is :erase | :value(_)
        and subjects[at] is some(subject)
        and marking_of(subject) is some(marking) {
      result.get(marking) is some(answers) and answers.has(decision.answer)
    }
  }

  var proposed: Proposals = Map()
  for at, decision in decisions {
    if decision.answer is :erase | :value(_)
        and subjects[at] is some(subject)
        and marking_of(subject) is some(marking) {
      proposed.get_or_insert(marking, Set()).add(decision.answer)
    }
  }

  proposed
}

fn Judge.verdict_on(self, decision: Decision, about: Slot?, proposed: Proposals) -> Verdict {
  claim if result is :accepted(listed) {
    about == listed
      and decision.answer is not :missing
      and @listed.has(listed)
      and is_under(decision, @all, listed)
      and (if decision.answer is :keep { listed.kind is :remark })
      and (if decision.answer is not :keep
          and marking_of(listed) is some(marking)
          and proposed.get(marking) is some(answers) {
            answers.size <= 1
          })
  }

  claim result is not :all_kept
  claim refuses_mistake(result, decision.answer)

  if flaw_in(decision) is some(flaw) { return :refused(flaw) }
  subject = about else return :refused(:no_list_line)
  if not @has_bars and subject.kind is not :remark { return :refused(:no_file) }

  if decision.answer is :keep {
    if subject.kind is not :remark { return :refused(:nothing_won) }
  } else if marking_of(subject) is some(marking) {
    if proposed.get(marking) is some(answers) and answers.size > 1 {
      return :refused(:contradicted)
    }
  } else if decision.answer is not :erase {
    return :refused(:no_marking)
  }

  if @listed.has(subject) and decision.list_line == replace_control_chars(line_for(@all, subject)) {
    :accepted(subject)
  } else if is_as_decided(@all, subject, decision.answer) {
    :already_settled
  } else {
    :refused(:out_of_date)
  }
}

// A player who settles on an erasure by hand may leave `erased` in the file.
fn is_as_decided(all: Marks, subject: Slot, decided: Answer) -> Bool {
  if subject.kind is :remark and all.has(subject) { return false }
  if decided is :keep { return true }
  values = values_at(all, marking_of(subject) else return true)
  if decided is :erase {
    values.all(value => value == erased)
  } else {
    values == values_for(decided)
  }
}
