// What comes of a longer way back or a retimed train, for a driver who has set off.
import ./planning/standby { Trip }

// The driver is counted as out until `back_at`, and keeps `later[first..end]` of their later trips.
pub data Delay { back_at: Int, is_overrun: Bool, first: Size, end: Size }

// The driver set off at `sets_off`, and can't be back before `due`, or at all if that's none. Their
// duty has `minutes` for this trip and the `later` ones, which are in order, and it's over at
// `ends`.
pub fn delay(sets_off: Int, due: Int?, later: [Trip], minutes: Int, ends: Int) -> Delay {
  // The whole way back is counted, or else all that the duty has, and then it's overrun.
  claim result.back_at <= ends and result.back_at - sets_off <= minutes
  claim result.is_overrun == (due is not some(time) or time > ends or time - sets_off > minutes)
  claim if result.is_overrun {
    result.back_at == ends or result.back_at - sets_off == minutes
  } else {
    due == result.back_at
  }

  // The driver keeps no trip that they can't be back for, or haven't the minutes for.
  claim result.first <= result.end <= later.size
  claim every trip in later[result.first..result.end] {
    due is some(time) and time <= trip.sets_off
  }

  claim result.back_at - sets_off + minutes_of(later[result.first..result.end]) <= minutes

  // Unless the duty is overrun, they lose no more than that takes.
  claim if not result.is_overrun {
    (result.first == 0 or later[result.first - 1].sets_off < result.back_at)
      and every end in result.end + 1..=later.size {
        result.back_at - sets_off + minutes_of(later[result.first..end]) > minutes
      }
  }

  limit = min(ends, sets_off + minutes)
  overrun = Delay { back_at: limit, is_overrun: true, first: 0, end: 0 }
  back_at = due else return overrun
  if back_at > limit { return overrun }

  first = (later.find_last_where(trip => trip.sets_off < back_at) else -1) + 1
  var end = later.size
  while end > first
      and back_at - sets_off + later[first..end].sum(trip => trip.minutes()) > minutes {
    end -= 1
  }

  Delay { back_at, is_overrun: false, first, end }
}

spec fn minutes_of(trips: [Trip]) -> Int { trips.sum(trip => trip.back_at - trip.sets_off) }
