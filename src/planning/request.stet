// What the planner is asked, and what it answers with.
import ./route { Minute, Route }
import ./standby { Standby, Trip }

// The most drivers that one relay calls out, which leaves out those who are under way.
pub const max_legs = 4

pub data Request { route: Route, standbys: List<Standby>, now: Minute }

// The driver at `standbys[standby]` drives `runs[first..end]`. If they're under way, `trip` is only
// what that adds to theirs.
pub data Leg { standby: Size, first: Size, end: Size, trip: Trip }

pub fn Request.have_same_driver(self, one: Leg, other: Leg) -> Bool {
  @standbys[one.standby].driver == @standbys[other.standby].driver
}

pub fn Request.calls_out(self, leg: Leg) -> Bool { @standbys[leg.standby].under_way is none }

// Whether `leg` calls out a driver that one of `called_out` does.
pub fn Request.calls_out_again(self, leg: Leg, called_out: [Leg]) -> Bool {
  @calls_out(leg) and called_out.any(other => @have_same_driver(leg, other))
}
