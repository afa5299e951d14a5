// What the planner is asked, and what it answers with.
import ./route { Minute, Route }
import ./standby { Standby, Trip }

// The most drivers in one relay.
pub const max_legs = 4

pub data Request { route: Route, standbys: List<Standby>, now: Minute }

// The driver at `standbys[standby]` drives `runs[first..end]`.
pub data Leg { standby: Size, first: Size, end: Size, trip: Trip }

pub fn Request.have_same_driver(self, one: Leg, other: Leg) -> Bool {
  @standbys[one.standby].driver == @standbys[other.standby].driver
}
