// Joins legs into the best relay.
part proofs/relay

import ./offers { are_shortest_first, can_replace, make_up_for }
import ./outlook { Outlook, Score, are_offered, never_exceeded }
import ./promises {
  driver_of, end_of, is_relay_to, is_safe, is_short_relay, minutes_of, total_minutes,
}
import ./request { Leg, Request, max_legs }

// Legs that follow on from one another, and drive the first `end` sections of the route.
pub data Relay { legs: List<Leg> = [], end: Size = 0, minutes: Int = 0 }

// `offers[at]` has legs that begin at that section.
pub spec fn are_safe(request: Request, offers: [List<Leg>]) -> Bool {
  offers.size == request.route.runs.size and every at, legs in offers {
    are_shortest_first(legs) and every leg in legs { leg.first == at and is_safe(request, leg) }
  }
}

// No relay needs a leg that's left out of `offers`.
pub spec fn are_enough(request: Request, offers: [List<Leg>]) -> Bool {
  every leg: Leg {
    if is_safe(request, leg) {
      leg.first < offers.size and make_up_for(request, offers[leg.first], leg)
    }
  }
}

spec fn Relay.is_sound(self, request: Request) -> Bool {
  is_relay_to(request, @legs, @end)
    and is_short_relay(request, @legs)
    and @end <= request.route.runs.size
    and @end == end_of(@legs)
    and @minutes == total_minutes(@legs)
}

// `rival` gets no further. If it gets the whole way, it takes more drivers, or as many and no fewer
// minutes.
spec fn Relay.is_as_good_as(self, request: Request, rival: [Leg]) -> Bool {
  end_of(rival) <= @end
    and if end_of(rival) == request.route.runs.size {
      @legs.size < rival.size or (@legs.size == rival.size and @minutes <= total_minutes(rival))
    }
}

// Returns a relay that gets as far as any can. If that's the whole way, it has the fewest drivers,
// and then the fewest duty minutes.
pub fn furthest(request: Request, offers: [List<Leg>]) -> Relay {
  proved require are_safe(request, offers) and are_enough(request, offers)
  claim result.is_sound(request)
  claim every rival: List<Leg> {
    if is_short_relay(request, rival) { result.is_as_good_as(request, rival) }
  }

  outlook = Outlook(offers)
  var best = Relay {}
  for size in 1..max_legs + 1 {
    invariant best.is_sound(request) and best.legs.size < size
    invariant every rival: List<Leg> {
      if is_short_relay(request, rival) and are_offered(offers, rival) {
        if rival.size < size { best.matches(rival) and best.is_as_good_as(request, rival) }
      }
    }

    if best.end == offers.size { break }
    search(request, offers, outlook, Relay {}, size, edit best)
  }

  prove every rival: List<Leg> {
    if is_short_relay(request, rival) { best.is_as_good_as(request, rival) }
  } by {
    offers_suffice(request, offers, best, rival, 0)
  }

  best
}

// Tries each way of adding up to `room` legs to `partial`, and keeps the best.
fn search(
  request: Request,
  offers: [List<Leg>],
  outlook: Outlook,
  partial: Relay,
  room: Int,
  edit best: Relay,
) {
  proved require are_safe(request, offers) and partial.is_sound(request) and best.is_sound(request)
  proved require room >= 1 and partial.legs.size + room <= 4
  proved require outlook.is_hopeful(offers, 4) and best.legs.size <= partial.legs.size + room
  claim best.is_sound(request) and best.legs.size <= partial.legs.size + room
  claim best.score().matches((old best).end, (old best).minutes)
  claim every rival: List<Leg> {
    if goes_on_from(request, offers, partial, room, rival) { best.matches(rival) }
  }

  decreases room

  if partial.end == offers.size { return }
  for at, leg in reverse offers[partial.end] {
    invariant best.is_sound(request) and best.legs.size <= partial.legs.size + room
    invariant best.score().matches((old best).end, (old best).minutes)
    invariant every rival: List<Leg> {
      if goes_on_from(request, offers, partial, room, rival) {
        best.matches(rival) or offers[partial.end][..at].has(rival[partial.legs.size])
      }
    }

    // The longest legs come first, so once a last leg falls short, the others do too.
    if room == 1 and leg.end < best.end { break }
    if not outlook.after(partial.minutes, leg, room - 1).beats(best.score()) {
      prove every rival: List<Leg> {
        if goes_on_from(request, offers, partial, room, rival) and rival[partial.legs.size] == leg {
          best.matches(rival)
        }
      } by {
        never_exceeded(outlook, offers, rival, partial.legs.size, room - 1, best.score())
      }

      continue
    }

    if partial.legs.any(taken => request.have_same_driver(taken, leg)) { continue }

    longer = partial.followed_by(request, leg)
    if longer.score().beats(best.score()) { best = longer }

    prove every rival: List<Leg> {
      if goes_on_from(request, offers, partial, room, rival) and rival[partial.legs.size] == leg {
        best.matches(rival) or goes_on_from(request, offers, longer, room - 1, rival)
      }
    }

    // allow(deep-input): it goes one level deeper for each leg, and a relay has at most 4.
    if room > 1 {
      search(request, offers, outlook, longer, room - 1, edit best)
    }
  }
}

fn Relay.followed_by(self, request: Request, leg: Leg) -> Relay {
  proved require @is_sound(request) and @legs.size < 4 and is_safe(request, leg)
  proved require leg.first == @end
    and every taken in @legs { driver_of(request, taken) != driver_of(request, leg) }
  claim result.is_sound(request) and result.legs == @legs + [leg]

  Relay { legs: @legs + [leg], end: leg.end, minutes: @minutes + leg.trip.minutes() }
}

fn Relay.score(self) -> Score { Score { end: @end, minutes: @minutes } }
