// Counts your slips, your dodges and the tricks that you catch.
part of rides

// A question that she has gone back to isn't dodged twice, or by taking the correction back.
fn Ride.can_dodge(self, turn: Turn, ruling: Ruling) -> Bool {
  if not @correction.has_gone_back() { return true }

  old_dodge_stands = @correction.old_score().is_dodge and ruling is not :accepts(_)
  turn.attempt == :correction and not old_dodge_stands
}

fn Ride.score(self, turn: Turn, ruling: Ruling, sequel: Sequel) -> Score {
  was_caught = @correction.has_gone_back() and @correction.old_score().is_catch
  Score {
    is_slip: ruling is :objects(_),
    is_dodge: sequel == :goes_on and not turn.settles_question() and @can_dodge(turn, ruling),
    is_catch: ruling is :accepts(:caught) and not was_caught,
  }
}

// Takes back what the reply that you've corrected cost you.
fn Ride.forgive(edit self, old_score: Score) {
  if old_score.is_dodge { @dodge_count -= 1 }
  if old_score.is_slip {
    _ = @slips.pop() else panic("that reply drew the latest objection")
    if @slips.is_empty() { @first_slip = "" }
  }
}

fn Ride.keep_score(edit self, turn: Turn, ruling: Ruling, score: Score) {
  if turn.attempt == :correction and ruling is :accepts(_) { @forgive(@correction.old_score()) }
  if score.is_dodge { @dodge_count += 1 }
  if score.is_catch { @caught_count += 1 }
  if ruling is :objects(found) {
    if @slips.is_empty() { @first_slip = wording.describe(found.said, among: turn.said) }

    @slips.push(found)
  }
}
