// When a driver who has set off reaches their train, as its times and the recorded way change.
import ./planning/standby { handover_minutes }

// `allowed` is how long the trip allows for the way, and `recorded` how long it now takes.
pub data WayThere { sets_off: Int, allowed: Int, recorded: Int?, departs: Int, now: Int }

// Returns when the driver reaches their first stop.
pub fn WayThere.on_platform(self) -> Int {
  // Nobody is taken to be there sooner than both their trip and the recorded time say.
  claim if @departs >= @now {
    result >= @sets_off + @allowed or (@recorded is some(minutes) and result == @sets_off + minutes)
  }

  // Nobody misses a train that either would get them to, or that has left with them.
  claim if @departs < @now
      or @sets_off + @allowed + 5 <= @departs
      or (@recorded is some(minutes) and @sets_off + minutes + 5 <= @departs) {
    result + 5 <= @departs
  }

  reaches = @sets_off + min(@allowed, @recorded else @allowed)
  if @departs < @now { min(reaches, @departs - handover_minutes) } else { reaches }
}
