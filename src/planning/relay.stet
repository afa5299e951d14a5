// Joins legs into the best relay, working back from the end of the route.
part proofs/relay

import ./offers { can_replace, make_up_for }
import ./promises {
  clash, count_called_out, end_of, have_different_drivers, is_as_cheap, is_called_out, is_relay_to,
  is_safe, is_short_relay, minutes_of, total_minutes,
}
import ./request { Leg, Request, max_legs }

// How far a relay gets the train, how many drivers it calls out, and the minutes that it adds.
pub data Score { end: Size, drivers: Int = 0, minutes: Int = 0 }

fn Score.beats(self, other: Score) -> Bool {
  claim result == not other.matches(@end, @drivers, @minutes)

  (other.end, @drivers, @minutes) < (@end, other.drivers, other.minutes)
}

// Legs that follow on from one another. Those in `called_out` have a driver who isn't under way.
pub data Relay { legs: List<Leg> = [], called_out: List<Leg> = [], score: Score }

// `onward[at][room]` has relays of up to `room` drivers that begin with `runs[at]`. Whichever
// drivers it took to get there, one of them is the best that the others can do.
type Onward = List<List<List<Relay>>>

// `offers[at]` has legs that begin at that section.
pub spec fn are_safe(request: Request, offers: [List<Leg>]) -> Bool {
  offers.size == request.route.runs.size and every at, legs in offers {
    every leg in legs { leg.first == at and is_safe(request, leg) }
  }
}

// No relay needs a leg that's left out of `offers`.
pub spec fn are_enough(request: Request, offers: [List<Leg>]) -> Bool {
  every leg: Leg {
    if is_safe(request, leg) {
      leg.first < offers.size and make_up_for(request, offers[leg.first], leg)
    }
  }
}

// Returns a relay that gets as far as any can, with the fewest drivers, and then the fewest duty
// minutes.
pub fn furthest(request: Request, offers: [List<Leg>]) -> Relay {
  proved require are_safe(request, offers) and are_enough(request, offers)
  claim is_relay_to(request, result.legs, result.score.end) and is_short_relay(request, result.legs)
  claim every rival: List<Leg> {
    if is_short_relay(request, rival) {
      end_of(rival) < result.score.end
        or (end_of(rival) == result.score.end and is_as_cheap(request, result.legs, rival))
    }
  }

  var onward: Onward = List.filled(offers.size + 1, [])
  for at in reverse 1..offers.size + 1 {
    var by_room = List<List<Relay>>()
    for room in 0..max_legs + 1 {
      invariant by_room.size == room
        and every done, relays in by_room { are_alternatives(request, relays, at, done) }

      by_room.push(alternatives(request, offers, onward, at, room, []))
    }

    onward[at] = by_room
  }

  best = best_from(request, offers, onward, 0, max_legs, [])
  proof covers_each_section_once(request, best.legs)
  best
}

// Returns the best relay from `runs[at]`, and the best without each of its drivers, and so on for
// as many drivers as could have been taken before it. That's at most 7 relays.
fn alternatives(
  request: Request,
  offers: [List<Leg>],
  onward: Onward,
  at: Size,
  room: Int,
  taken: [Leg],
) -> List<Relay> {
  proved require are_safe(request, offers) and are_enough(request, offers)
  proved require at <= offers.size and is_filled_from(request, onward, at + 1)
  proved require 0 <= room and taken.size + room <= 4 and are_called_out(request, taken)
  claim every relay in result { relay.is_sound(request, at, room) }
  claim suffice(request, result, at, room, taken)
  decreases max_legs - room - taken.size

  best = best_from(request, offers, onward, at, room, taken)
  var relays: List<Relay> = [copy best]
  if taken.size + room >= max_legs { return relays }

  for done, leg in best.called_out {
    invariant every other in best.called_out[..done] {
      suffice(request, relays, at, room, taken + [other])
    }

    // allow(deep-input): it goes one level deeper for each driver, and a relay has at most 4.
    relays.append(alternatives(request, offers, onward, at, room, taken + [leg]))
  }

  prove every rival: List<Leg> {
    every more: List<Leg> {
      if leaves_room_for(request, rival, at, room, taken, more) {
        have_match_without(request, relays, rival, at, taken, more)
      }
    }
  } by {
    best_or_an_alternative(request, relays, best, at, room, taken, rival, more)
  }

  relays
}

// Returns the best relay of up to `room` drivers from `runs[at]`, without the drivers of `taken`.
fn best_from(
  request: Request,
  offers: [List<Leg>],
  onward: Onward,
  at: Size,
  room: Int,
  taken: [Leg],
) -> Relay {
  proved require are_safe(request, offers) and are_enough(request, offers)
  proved require at <= offers.size and is_filled_from(request, onward, at + 1)
  proved require 0 <= room and taken.size + room <= 4 and are_called_out(request, taken)
  claim result.is_sound(request, at, room) and avoid(request, result.legs, taken)
  claim every rival: List<Leg> {
    if are_possible(request, rival, at, room, taken) { result.matches(request, rival, at) }
  }

  var best = Relay { score: Score { end: at } }
  if at == offers.size {
    prove every rival: List<Leg> {
      if go_on_from(request, rival, at) { rival.size == 0 }
    }

    return best
  }

  for tried, leg in reverse offers[at] {
    invariant best.score.matches(at, 0, 0)
    invariant every other in offers[at][tried..] {
      best.score.matches_all_after(request, onward, other, room, taken)
    }

    drivers = Int(request.calls_out(leg))
    if drivers > room or request.calls_out_again(leg, taken) { continue }

    spec before = best.score
    for done, rest in onward[leg.end][room - drivers] {
      invariant best.is_sound(request, at, room) and avoid(request, best.legs, taken)
      invariant best.score.matches(before.end, before.drivers, before.minutes)
      invariant every other in onward[leg.end][room - drivers][..done] {
        best.score.matches_with(request, leg, other, taken)
      }

      if rest.score.after(request, leg).beats(best.score) and rest.can_follow(request, leg, taken) {
        best = rest.after(request, leg)
      }
    }
  }

  prove every rival: List<Leg> {
    if are_possible(request, rival, at, room, taken) and rival.size > 0 {
      best.matches(request, rival, at)
    }
  } by {
    offers_suffice(request, offers, onward, at, room, taken, best.score, rival)
  }

  best
}

// Whether this relay needs neither the driver of `leg` nor those of `taken`.
fn Relay.can_follow(self, request: Request, leg: Leg, taken: [Leg]) -> Bool {
  proved require @is_sound(request, leg.end, 4) and are_called_out(request, taken)
  claim result == (avoid(request, @legs, [leg]) and avoid(request, @legs, taken))

  not request.calls_out_again(leg, @called_out)
    and not taken.any(other => request.calls_out_again(other, @called_out))
}

fn Score.after(self, request: Request, leg: Leg) -> Score {
  Score {
    end: @end,
    drivers: Int(request.calls_out(leg)) + @drivers,
    minutes: leg.trip.minutes() + @minutes,
  }
}

fn Relay.after(self, request: Request, leg: Leg) -> Relay {
  proved require is_safe(request, leg)
    and @is_sound(request, leg.end, 4)
    and avoid(request, @legs, [leg])
  claim result.is_sound(request, leg.first, drivers_for(request, leg) + @score.drivers)
  claim result.legs == [leg] + @legs and result.score == @score.after(request, leg)

  Relay {
    legs: [leg] + @legs,
    called_out: if request.calls_out(leg) { [leg] + @called_out } else { @called_out },
    score: @score.after(request, leg),
  }
}
