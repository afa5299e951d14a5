// Finds one driver or a short relay for a route, or else names the sections that nobody can cover.
import ./offers
import ./promises { is_relay_to, is_safe, is_undrivable }
import ./reasons { Reason }
import ./relay
import ./request { Leg, Request }

// The section at `runs[position]` has no driver.
pub data Gap { position: Size, reason: Reason }

pub type Plan = covered(List<Leg>) | uncovered(List<Gap>)

pub fn plan(request: Request) -> Plan {
  claim if result is :covered(legs) {
    is_relay_to(request, legs, request.route.runs.size) and legs.size <= 4
  }

  claim if result is :uncovered(gaps) {
    gaps.size > 0 and every gap in gaps { gap.position < request.route.runs.size }
  }

  // A section is never said to have no possible driver if it has one.
  claim if result is :uncovered(gaps) {
    every gap in gaps {
      gap.reason == :no_relay or is_undrivable(request, gap.position)
    }
  }

  size = request.route.runs.size
  offered = List.filled_by(size, first => offers.starting_at(request, first))

  var gaps = List<Gap>()
  for position in 0..size {
    if not offered[..=position].any(legs => legs.any(leg => leg.end > position)) {
      prove every leg: Leg {
        if is_safe(request, leg) and leg.first <= position {
          any offer in offered[leg.first] { offer.end == leg.end }
        }
      }

      gaps.push(Gap { position, reason: reasons.why_undrivable(request, position) })
    }
  }

  if not gaps.is_empty() { return :uncovered(gaps) }

  best = relay.furthest(request, offered)
  if best.end == size { return :covered(best.legs) }
  :uncovered(List.filled_by(size - best.end, at => Gap {
    position: best.end + at,
    reason: :no_relay,
  }))
}
