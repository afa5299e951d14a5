// How much of a leg is left to a driver who has set off, and can't drive all of it any more.
import ./times { Time }
import ./timetable { TimedRun }

// What the driver can't drive from now on. A leg can cross a section on either side of midnight, so
// `section_from` is only the runs over it that end at that time or later.
pub type Loss = every_section | section(Text) | section_from(Text, Time)

// Returns how many of the leg's first runs the driver keeps.
pub fn runs_kept(leg: [TimedRun], loss: Loss, now: Time) -> Size {
  // Drivers only change at stops.
  claim result <= leg.size and (result == 0 or leg[result - 1].ends_at_stop)

  // Nobody keeps an unfinished section that they can't drive.
  claim every run in leg[..result] { not is_forbidden(run, loss, now) }

  // They lose no more than that takes.
  claim every stop in result..leg.size {
    if leg[stop].ends_at_stop {
      any at in result..=stop { is_forbidden(leg[at], loss, now) }
    }
  }

  // What the train has finished, up to its last stop, never loses its driver.
  claim every stop, run in leg {
    if run.ends_at_stop and (every at in 0..=stop { leg[at].arrives_at.minute < now.minute }) {
      stop < result
    }
  }

  var kept: Size = 0
  for at, run in leg {
    if run.arrives_at.minute >= now.minute and loss.includes(run) { break }
    if run.ends_at_stop { kept = at + 1 }
  }

  kept
}

fn Loss.includes(self, run: TimedRun) -> Bool {
  match self {
    :every_section => true
    :section(code) => run.section == code
    :section_from(code, time) => run.section == code and run.arrives_at.minute >= time.minute
  }
}

spec fn is_forbidden(run: TimedRun, loss: Loss, now: Time) -> Bool {
  not run.arrives_at.minute < now.minute
    and (loss == :every_section
      or loss == :section(run.section)
      or (loss is :section_from(code, time)
        and code == run.section
        and time.minute <= run.arrives_at.minute))
}
