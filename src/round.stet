// A round, and where it has got to.
import ../share/plan { Plan }
import ./scoring { Score, Ties }

// Everyone who is signed in may see all of this. Its faults and cases are kept apart.
pub data Round {
  host_id: Text,
  plan: Plan,
  opened_at: Moment,
  closing: Closing? = none,
  ties: Ties = :shared,  // The default is for rounds that were opened before fewer cases won a tie.

  // Everyone who has handed it over, once each. The first of them opened it.
  former_host_ids: List<Text> = [],
}

pub data Closing { at: Moment, scores: List<Score> }

// A round has `ended` if its days are up, but its host hasn't closed it yet.
pub type Stage = open | ended | closed

pub fn Round.opener_id(self) -> Text { @former_host_ids.first() else @host_id }

// Whoever has hosted it has seen its faults.
pub fn Round.was_ever_hosted_by(self, id: Str) -> Bool {
  @host_id == id or @former_host_ids.has(id)
}

const day_length = 24h

// Days count from 1, and each begins at the time of day that the round opened.
pub fn Round.day_at(self, now: Moment) -> Int {
  claim result >= 1 and (now - @opened_at).ms() < result * 86_400_000
  claim result == 1 or (now - @opened_at).ms() >= (result - 1) * 86_400_000

  max(0, (now - @opened_at).ms()) / day_length.ms() + 1
}

pub fn Round.end_of_day(self, day: Int) -> Moment { @opened_at + day_length * day }

pub fn Round.stage_at(self, now: Moment) -> Stage {
  claim (result == :closed) == (@closing is not none)
  claim (result == :open)
    == (@closing is none and (now - @opened_at).ms() < @plan.days * 86_400_000)

  if @closing is not none { return :closed }
  if @day_at(now) <= @plan.days { :open } else { :ended }
}

// The day that it was closed on, if that was before its days were up.
pub fn Round.closed_early_on(self) -> Int? {
  claim (result is not none)
    == (@closing is some(closed) and (closed.at - @opened_at).ms() < @plan.days * 86_400_000)

  day = @day_at(try @closing?.at)
  if day <= @plan.days { day } else { none }
}
