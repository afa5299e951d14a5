// When a driver who has set off reaches their train, as its times and the recorded way change.
// Nobody knows how far they've got, so a way that counts does so in full.
import ./planning/standby { handover_minutes }

// No recorded way is longer than this.
const endless = 10_080

// `allowed` is how long the trip has allowed for the way, and `recorded` how long it now takes.
pub data WayThere { sets_off: Int, allowed: Int, recorded: Int?, departs: Int, now: Int }

pub fn WayThere.is_under_way(self) -> Bool { @sets_off + @allowed >= @now and @departs >= @now }

// Returns how long the trip allows from now on.
pub fn WayThere.allows(self) -> Int {
  if @is_under_way() { max(@allowed, @recorded else endless) } else { @allowed }
}

// Returns when the driver reaches their first stop. If their way is removed while they're on it,
// that's no sooner than the train leaves.
pub fn WayThere.on_platform(self) -> Int {
  spec is_in_time = result + 5 <= @departs
  spec way_fits = @recorded is some(minutes) and @sets_off + minutes + 5 <= @departs

  // A driver who is on their way catches the train exactly if the recorded time gets them to it.
  claim if @now <= @departs and @now <= @sets_off + @allowed { is_in_time == way_fits }

  // After that, what their trip allowed will do too.
  claim if @sets_off + @allowed < @now <= @departs {
    is_in_time == (way_fits or @sets_off + @allowed + 5 <= @departs)
  }

  // Nobody is turned back from a train that has left with them.
  claim if @departs < @now { is_in_time }

  if @is_under_way() and @recorded is none { return max(@sets_off + @allowed, @departs) }

  reaches = @sets_off + min(@allows(), @recorded else @allowed)
  if @departs < @now { min(reaches, @departs - handover_minutes) } else { reaches }
}
