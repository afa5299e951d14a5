// Joins legs into the best relay.
import ./outlook { Outlook, Score }
import ./promises { driver_of, is_relay_to, is_safe }
import ./request { Leg, Request, max_legs }

// Legs that follow on from one another, and drive the first `end` sections of the route.
pub data Relay { legs: List<Leg> = [], end: Size = 0, minutes: Int = 0 }

// `offers[at]` has legs that begin at that section.
pub spec fn are_safe(request: Request, offers: [List<Leg>]) -> Bool {
  offers.size == request.route.runs.size and every at, legs in offers {
    every leg in legs { leg.first == at and is_safe(request, leg) }
  }
}

spec fn Relay.is_sound(self, request: Request) -> Bool {
  is_relay_to(request, @legs, @end) and @legs.size <= 4 and @end <= request.route.runs.size
}

// Returns a relay that gets as far as any can. If that's the whole way, it has the fewest drivers,
// and then the fewest duty minutes.
pub fn furthest(request: Request, offers: [List<Leg>]) -> Relay {
  proved require are_safe(request, offers)
  claim result.is_sound(request)

  outlook = Outlook(offers)
  var best = Relay {}
  for size in 1..=max_legs {
    if best.end == offers.size { break }
    search(request, offers, outlook, Relay {}, size, edit best)
  }

  best
}

// Tries each way of adding up to `room` legs to `partial`, and keeps the best.
fn search(
  request: Request,
  offers: [List<Leg>],
  outlook: Outlook,
  partial: Relay,
  room: Int,
  edit best: Relay,
) {
  proved require are_safe(request, offers) and partial.is_sound(request) and best.is_sound(request)
  proved require room >= 1 and partial.legs.size + room <= 4
  claim best.is_sound(request)
  decreases room

  if partial.end == offers.size { return }
  for leg in reverse offers[partial.end] {
    // The longest legs come first, so once a last leg falls short, the others do too.
    if room == 1 and leg.end < best.end { break }
    if not outlook.after(partial.minutes, leg, room - 1).beats(best.score()) { continue }
    if partial.legs.any(taken => request.have_same_driver(taken, leg)) { continue }

    longer = partial.followed_by(request, leg)
    if longer.score().beats(best.score()) { best = longer }

    // allow(deep-input): it goes one level deeper for each leg, and a relay has at most 4.
    if room > 1 {
      search(request, offers, outlook, longer, room - 1, edit best)
    }
  }
}

fn Relay.followed_by(self, request: Request, leg: Leg) -> Relay {
  proved require @is_sound(request) and @legs.size < 4 and is_safe(request, leg)
  proved require leg.first == @end
    and every taken in @legs { driver_of(request, taken) != driver_of(request, leg) }
  claim result.is_sound(request) and result.legs.size == @legs.size + 1

  Relay { legs: @legs + [leg], end: leg.end, minutes: @minutes + leg.trip.minutes() }
}

fn Relay.score(self) -> Score { Score { end: @end, minutes: @minutes } }
