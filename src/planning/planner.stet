// Finds one driver or a short relay for a route, or else names the sections that nobody can cover.
import ./offers
import ./promises { end_of, is_as_cheap, is_relay_to, is_safe, is_short_relay, is_undrivable }
import ./reasons { Reason }
import ./relay
import ./request { Leg, Request }

// The section at `runs[position]` has no driver.
pub data Gap { position: Size, reason: Reason }

pub type Plan = covered(List<Leg>) | uncovered(List<Gap>)

pub fn plan(request: Request) -> Plan {
  claim if result is :covered(legs) {
    is_relay_to(request, legs, request.route.runs.size) and is_short_relay(request, legs)
  }

  // If any short relay could drive the train, it's covered, by the fewest drivers who are called
  // out and then in the fewest minutes.
  claim every rival: List<Leg> {
    if is_short_relay(request, rival) and end_of(rival) == request.route.runs.size {
      result is :covered(legs) and is_as_cheap(request, legs, rival)
    }
  }

  claim if result is :uncovered(gaps) {
    gaps.size > 0 and every gap in gaps { gap.position < request.route.runs.size }
  }

  // A section is never said to have no possible driver if it has one.
  claim if result is :uncovered(gaps) {
    every gap in gaps {
      gap.reason == :no_relay or is_undrivable(request, gap.position)
    }
  }

  // Every section that nobody could drive is named.
  claim every position in 0..request.route.runs.size {
    if is_undrivable(request, position) {
      result is :uncovered(gaps)
        and any gap in gaps { gap.position == position and gap.reason != :no_relay }
    }
  }

  // No short relay gets the train through a section that's named.
  claim every rival: List<Leg> {
    if is_short_relay(request, rival) and result is :uncovered(gaps) {
      every gap in gaps { end_of(rival) <= gap.position }
    }
  }

  size = request.route.runs.size
  offered = List.filled_by(size, first => offers.starting_at(request, first))

  var gaps = List<Gap>()
  for position in 0..size {
    if not offered[..=position].any(legs => legs.any(leg => leg.end > position)) {
      prove every leg: Leg {
        if is_safe(request, leg) and leg.first <= position {
          any offer in offered[leg.first] { offer.end == leg.end }
        }
      }

      gaps.push(Gap { position, reason: reasons.why_undrivable(request, position) })
    }
  }

  if not gaps.is_empty() {
    prove every rival: List<Leg> {
      if is_short_relay(request, rival) {
        every gap in gaps { end_of(rival) <= gap.position }
      }
    } by {
      drives_all_the_way(request, rival)
    }

    return :uncovered(gaps)
  }

  best = relay.furthest(request, offered)
  if best.score.end == size { return :covered(best.legs) }
  :uncovered(List.filled_by(size - best.score.end, at => Gap {
    position: best.score.end + at,
    reason: :no_relay,
  }))
}

proof fn drives_all_the_way(request: Request, legs: [Leg]) {
  require is_short_relay(request, legs)
  claim every position in 0..end_of(legs) { not is_undrivable(request, position) }
}
