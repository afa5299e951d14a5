// What comes of a longer way back, for a driver who has set off.
import ./planning/standby { Trip }

// The driver is counted as out until `back_at`, and keeps `later[first..end]` of their later trips.
pub data Delay { back_at: Int, is_overrun: Bool, first: Size, end: Size }

// The driver set off at `sets_off`, and can't be back before `due`, or at all if that's none. Their
// duty has `minutes` for this trip and the `later` ones, which are in order, and it's over at
// `ends`.
pub fn delay(sets_off: Int, due: Int?, later: [Trip], minutes: Int, ends: Int) -> Delay {
  limit = min(ends, sets_off + minutes)
  overrun = Delay { back_at: limit, is_overrun: true, first: 0, end: 0 }
  back_at = due else return overrun
  if back_at > limit { return overrun }

  first = (later.find_last_where(trip => trip.sets_off < back_at) else -1) + 1
  var end = later.size
  while end > first
      and back_at - sets_off + later[first..end].sum(trip => trip.minutes()) > minutes {
    end -= 1
  }

  Delay { back_at, is_overrun: false, first, end }
}
