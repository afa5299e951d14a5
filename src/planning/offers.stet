// Lists the legs that a relay could be made of.
import ./promises { is_current_on, is_safe }
import ./request { Leg, Request, max_legs }

// Returns the legs that begin with `runs[first]`, shortest first.
pub fn starting_at(request: Request, first: Size) -> List<Leg> {
  require first < request.route.runs.size
  claim every leg in result { leg.first == first and is_safe(request, leg) }

  // Any stretch that someone could drive is offered.
  claim every possible: Leg {
    if possible.first == first and is_safe(request, possible) {
      any leg in result { leg.end == possible.end }
    }
  }

  runs = request.route.runs
  var offers = List<Leg>()
  if not runs[first].starts_at_stop { return offers }

  var qualified = List.filled_by(request.standbys.size, index => Size(index))
  prove every index in 0..request.standbys.size {
    qualified[index] == index and qualified.has(index)
  }

  for last in first..runs.size {
    invariant every index in qualified {
      index < request.standbys.size and every at in first..last {
        is_current_on(request.standbys[index], request.route.train_type, runs[at])
      }
    }

    invariant every possible: Leg {
      if possible.first == first and is_safe(request, possible) {
        if possible.end <= last {
          any leg in offers { leg.end == possible.end }
        } else {
          qualified.has(possible.standby)
        }
      }
    }

    qualified.retain(
      index => request.standbys[index].is_qualified(request.route.train_type, runs[last])
    )
    if runs[last].ends_at_stop {
      offers.append(cheapest_legs(request, qualified, first, last + 1))
    }
  }

  offers
}

// Only `max_legs` drivers are kept. The rest of a relay takes fewer than that, so one of them is
// always left for this leg, and no better relay is missed.
fn cheapest_legs(request: Request, qualified: [Size], first: Size, end: Size) -> List<Leg> {
  proved require first < end <= request.route.runs.size
  proved require request.route.runs[first].starts_at_stop
    and request.route.runs[end - 1].ends_at_stop
  proved require every index in qualified {
    index < request.standbys.size and every at in first..end {
      is_current_on(request.standbys[index], request.route.train_type, request.route.runs[at])
    }
  }

  claim every leg in result {
    leg.first == first and leg.end == end and is_safe(request, leg)
  }

  claim every possible: Leg {
    if possible.first == first and possible.end == end and is_safe(request, possible) {
      if qualified.has(possible.standby) { result.size > 0 }
    }
  }

  var legs = List<Leg>()
  for index in qualified {
    driver = request.standbys[index]
    trip = driver.trip_for(request.route.runs[first], request.route.runs[end - 1]) else continue
    if driver.obstacle_to(trip, request.now) is not none { continue }

    shortlist(request, edit legs, Leg { standby: index, first, end, trip })
  }

  legs
}

// Adds `leg` if it's among the cheapest, which come first. A driver takes up only one place.
fn shortlist(request: Request, edit legs: List<Leg>, leg: Leg) {
  place = legs.count(other => other.trip.minutes() <= leg.trip.minutes())
  if place >= max_legs { return }

  if legs.find_where(other => request.have_same_driver(other, leg)) is some(at) {
    if at < place { return }
    _ = legs.remove(at)
  }

  legs.insert(place, leg)
  legs.truncate(max_legs)
}
