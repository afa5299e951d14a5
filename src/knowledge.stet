// What a driver knows, and how that lapses unless it's used.
import json { Json }
import sql { Row }
import time

// A day on the railway's calendar, counted from 1970.
pub type Day = time.DayNumber

pub type Subject = section | train_type
pub Subject is Json
pub Subject is Row

pub type LapseDays = Int where 30 <= it <= 730

// How long knowledge lasts without being used.
pub type Period = section(LapseDays) | train_type

pub fn Period.days(self) -> Int {
  match self {
    :section(days) => days
    :train_type => 365
  }
}

// An assessment counts as a use.
pub fn last_current_day(period: Period, last_used: Day) -> Int { last_used + period.days() }

pub fn is_current(period: Period, last_used: Day?, day: Day) -> Bool {
  last_used is some(used) and day <= last_current_day(period, used)
}

// Returns the day of last use once the driver has driven on `day`, or none if they didn't know the
// subject then, in which case the drive doesn't count.
pub fn after_use(period: Period, last_used: Day?, day: Day) -> Day? {
  spec lapse_days = if period is :section(days) { days } else { 365 }

  // A use never revives what had lapsed by its day, and always renews what hadn't.
  claim (result is not none) == (last_used is some(used) and day - used <= lapse_days)

  // A use that's reported late takes nothing away.
  claim if result is some(renewed) and last_used is some(used) { renewed == max(used, day) }

  if is_current(period, last_used, day) { max(try last_used, day) } else { none }
}

pub data KnownSection { last_used: Day, lapse_days: LapseDays }

// When a driver last used each section and each type of train, by its code.
pub data Knowledge {
  sections: Map<Text, KnownSection> = Map(),
  train_types: Map<Text, Day> = Map(),
}

pub fn Knowledge.record(edit self, period: Period, code: Str, last_used: Day) {
  match period {
    :section(lapse_days) => @sections[code] = KnownSection { last_used, lapse_days }
    :train_type => @train_types[code] = last_used
  }
}

pub fn Knowledge.knows(self, subject: Subject, code: Str, day: Day) -> Bool {
  match subject {
    :section => @sections.get(code) is some(known)
      and is_current(:section(known.lapse_days), known.last_used, day)
    :train_type => is_current(:train_type, @train_types.get(code), day)
  }
}
