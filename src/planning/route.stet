// A diverted train's route, as the planner sees it.
import ../knowledge { Day }

// A time, in minutes since 1970. The last is at the end of the year 9999.
pub type Minute = Int where 0 <= it <= 4_223_371_679

// A length of time, of up to a week.
pub type Minutes = Int where 0 <= it <= 10_080

// The train's run over one section.
pub data Run {
  section: Text,
  from: Text,
  to: Text,
  departs: Minute,
  arrives: Minute,
  day: Day,  // The day on which it arrives. What's current then was also current when it left.
  starts_at_stop: Bool,
  ends_at_stop: Bool,

  // The route leaves out a leg just before this run, because it has its driver already. That leg
  // goes from stop to stop, and nobody rides along through it.
  follows_booked_leg: Bool = false,
}

pub data Route { train_type: Text, runs: List<Run> }
