// The railway's days, which begin at midnight in the zone that main gives.
import settings
import time { Date }
import zone { Zone }
import ./knowledge { Day }

pub type RecentDate = Date where it.year >= 1970, "can't be before 1970"

pub fn date_of(moment: Moment) -> Date { settings.Given<Zone>.get().to_local(moment).date }

pub fn day_of(moment: Moment) -> Day { date_of(moment).day_number() }

pub fn today() -> Day { day_of(Clock.now()) }
