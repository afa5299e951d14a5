// Times as they're sent and stored. The railway plans in whole minutes.
import time { Timestamp }
import ./planning/route { Minute }

pub data Time { minute: Minute }

pub Time is Shown {
  fn text(self) -> Text { Timestamp.of(@moment()).text() }
}

pub Time is FromText {
  misfit = "must be a whole minute since 1970, such as 2027-03-01T10:30:00+01:00"

  fn read(text: Str) -> Time? {
    moment = try time.parse(text)
    if moment.round_down(1m) != moment { return none }
    Time { minute: try Minute.of(moment.seconds() / 60) }
  }
}

pub fn Time.moment(self) -> Moment { Moment.from_seconds(@minute * 60) }

// Returns the minute that the clock shows.
pub fn this_minute() -> Time {
  Time { minute: Minute(Clock.now().round_down(1m).seconds() / 60) }
}

// Returns the first minute that isn't in the past. So something has happened if it's before this.
pub fn now() -> Time {
  Time { minute: Minute(Clock.now().round_up(1m).seconds() / 60) }
}
