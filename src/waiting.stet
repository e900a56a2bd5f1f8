// Why a copy isn't merged yet.
part of sweep

type Wait = no_original | old_original(time_left: Duration) | same_text | unfinished | no_bars

fn Wait.reason(self) -> Str {
  match self {
    :no_original => "its original hasn't arrived in full"
    :old_original(_) => "a newer original may be on its way"
    :same_text => "it's the same as its original, so the newer one hasn't arrived"
    :unfinished => "it hasn't arrived in full"
    :no_bars => "it has no bars, so it's left alone"
  }
}

// Returns none if the copy should be merged into the original that's here now.
fn Sweeper.wait_for_newer_original(
  self,
  ours: Reading,
  theirs: Reading,
  arrived: ConflictCopy,
  kind: CopyKind,
  remembered: Memory,
) -> Wait? {
  proved require identical(kind, remembered.kind_of(arrived))

  their_arrival = @folder.times(arrived.name).arrived
  is_same_text = ours.text == theirs.text
  if @patience <= 0s
      or not original_came_first(remembered.text_times(), their_arrival, is_same_text) {
    return none
  }

  // A file doesn't conflict with itself, so there's a newer original however long it takes.
  is_at_risk = remembered.relies_on_original(ours.score.marks(), arrived, kind)
  if is_at_risk and is_same_text { return :same_text }

  time_left = @patience - (Clock.now() - their_arrival.moment()).abs()
  if time_left <= 0s { return none }
  if is_at_risk or remembered.is_ahead_of_original(arrived.marks) {
    :old_original(time_left)
  } else {
    none
  }
}

// The original may have been touched before we first saw its text. A chmod leaves `modified` alone,
// so the copy's very text gets the benefit of that doubt.
fn original_came_first(ours: Times, their_arrival: system.FileTime, is_same_text: Bool) -> Bool {
  ours.arrived <= their_arrival or (is_same_text and ours.modified <= their_arrival)
}
