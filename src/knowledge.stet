// What a driver knows, and how that lapses unless it's used.
import json { Json }
import sql { Row }
import time

// A day on the railway's calendar, counted from 1970.
pub type Day = time.DayNumber

pub table Subject | lapse_days: Int {
  section         | 180
  train_type      | 365
}

pub Subject is Json
pub Subject is Row

// An assessment counts as a use.
pub fn last_current_day(subject: Subject, last_used: Day) -> Int { last_used + subject.lapse_days }

pub fn is_current(subject: Subject, last_used: Day?, day: Day) -> Bool {
  last_used is some(used) and day <= last_current_day(subject, used)
}

// Returns the day of last use once the driver has driven on `day`, or none if they didn't know the
// subject then, in which case the drive doesn't count.
pub fn after_use(subject: Subject, last_used: Day?, day: Day) -> Day? {
  spec lapse_days = if subject is :section { 180 } else { 365 }

  // A use never revives what had lapsed by its day, and always renews what hadn't.
  claim (result is not none) == (last_used is some(used) and day - used <= lapse_days)

  // A use that's reported late takes nothing away.
  claim if result is some(renewed) and last_used is some(used) { renewed == max(used, day) }

  if is_current(subject, last_used, day) { max(try last_used, day) } else { none }
}

// The day on which a driver last used each section and each type of train, by its code.
pub data Knowledge { sections: Map<Text, Day> = Map(), train_types: Map<Text, Day> = Map() }

pub fn Knowledge.last_used(self, subject: Subject, code: Str) -> Day? {
  match subject {
    :section => @sections.get(code)
    :train_type => @train_types.get(code)
  }
}

pub fn Knowledge.record(edit self, subject: Subject, code: Str, last_used: Day) {
  match subject {
    :section => @sections[code] = last_used
    :train_type => @train_types[code] = last_used
  }
}

pub fn Knowledge.knows(self, subject: Subject, code: Str, day: Day) -> Bool {
  is_current(subject, @last_used(subject, code), day)
}
