// Joins legs into the best relay, working back from the end of the route.
import ./offers { make_up_for }
import ./promises { end_of, is_as_cheap, is_relay_to, is_safe, is_short_relay }
import ./request { Leg, Request, max_legs }

// How far a relay gets the train, how many drivers it calls out, and the minutes that it adds.
pub data Score { end: Size, drivers: Int = 0, minutes: Int = 0 }

fn Score.beats(self, other: Score) -> Bool {
  (other.end, @drivers, @minutes) < (@end, other.drivers, other.minutes)
}

// Legs that follow on from one another. Those in `called_out` have a driver who isn't under way.
pub data Relay { legs: List<Leg> = [], called_out: List<Leg> = [], score: Score }

// `onward[at][room]` has relays of up to `room` drivers that begin with `runs[at]`. Whichever
// drivers it took to get there, one of them is the best that the others can do.
type Onward = List<List<List<Relay>>>

// `offers[at]` has legs that begin at that section.
pub spec fn are_safe(request: Request, offers: [List<Leg>]) -> Bool {
  offers.size == request.route.runs.size and every at, legs in offers {
    every leg in legs { leg.first == at and is_safe(request, leg) }
  }
}

// No relay needs a leg that's left out of `offers`.
pub spec fn are_enough(request: Request, offers: [List<Leg>]) -> Bool {
  every leg: Leg {
    if is_safe(request, leg) {
      leg.first < offers.size and make_up_for(request, offers[leg.first], leg)
    }
  }
}

// Returns a relay that gets as far as any can, with the fewest drivers, and then the fewest duty
// minutes.
pub fn furthest(request: Request, offers: [List<Leg>]) -> Relay {
  proved require are_safe(request, offers) and are_enough(request, offers)
  claim is_relay_to(request, result.legs, result.score.end) and is_short_relay(request, result.legs)
  claim every rival: List<Leg> {
    if is_short_relay(request, rival) {
      end_of(rival) < result.score.end
        or (end_of(rival) == result.score.end and is_as_cheap(request, result.legs, rival))
    }
  }

  var onward: Onward = List.filled(offers.size + 1, [])
  for at in reverse 1..offers.size + 1 {
    onward[at] =
      List.filled_by(max_legs + 1, room => alternatives(request, offers, onward, at, room, []))
  }

  best_from(request, offers, onward, 0, max_legs, [])
}

// Returns the best relay from `runs[at]`, and the best without each of its drivers, and so on for
// as many drivers as could have been taken before it. That's at most 7 relays.
fn alternatives(
  request: Request,
  offers: [List<Leg>],
  onward: Onward,
  at: Size,
  room: Int,
  taken: [Leg],
) -> List<Relay> {
  decreases max_legs - room - taken.size

  best = best_from(request, offers, onward, at, room, taken)
  var relays: List<Relay> = [copy best]
  if taken.size + room >= max_legs { return relays }

  for leg in best.called_out {
    // allow(deep-input): it goes one level deeper for each driver, and a relay has at most 4.
    relays.append(alternatives(request, offers, onward, at, room, taken + [leg]))
  }

  relays
}

// Returns the best relay of up to `room` drivers from `runs[at]`, without the drivers of `taken`.
fn best_from(
  request: Request,
  offers: [List<Leg>],
  onward: Onward,
  at: Size,
  room: Int,
  taken: [Leg],
) -> Relay {
  var best = Relay { score: Score { end: at } }
  if at == offers.size { return best }

  for leg in reverse offers[at] {
    called_out: List<Leg> = if request.calls_out(leg) { [leg] } else { [] }
    if called_out.size > room or share_a_driver(request, called_out, taken) { continue }

    for rest in onward[leg.end][room - called_out.size] {
      score = Score {
        end: rest.score.end,
        drivers: called_out.size + rest.score.drivers,
        minutes: leg.trip.minutes() + rest.score.minutes,
      }

      if score.beats(best.score)
          and not share_a_driver(request, rest.called_out, called_out)
          and not share_a_driver(request, rest.called_out, taken) {
        best = Relay { legs: [leg] + rest.legs, called_out: called_out + rest.called_out, score }
      }
    }
  }

  best
}

fn share_a_driver(request: Request, legs: [Leg], others: [Leg]) -> Bool {
  legs.any(leg => others.any(other => request.have_same_driver(leg, other)))
}
