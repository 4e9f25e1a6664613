// All that a host decides about a round.
import json { Json }
import ./rulebook { Rulebook }

pub const max_faults = 30

pub type Title = Text
  where not it.is_blank() and it.char_count() <= 60, "Enter a title of up to 60 characters."

pub type Story = Text where it.char_count() <= 500, "Keep the story to 500 characters."
pub type FaultCount = Int where 1 <= it <= max_faults, "Plant from 1 to 30 bugs."
pub type CasesPerDay = Int where 1 <= it <= 10, "Allow from 1 to 10 cases a day."
pub type Days = Int where 1 <= it <= 14, "A round lasts from 1 to 14 days."

pub data Plan {
  title: Title,
  story: Story = "",
  rulebook: Rulebook,
  fault_count: FaultCount = 12,
  cases_per_day: CasesPerDay = 3,
  days: Days = 7,
}

// The page gets the whole row, since its host writes all of it and its testers read all of it.
pub Plan is Json
