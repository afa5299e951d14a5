// Lists the legs that a relay could be made of.
import ./promises {
  clash, driver_of, have_different_drivers, is_called_out, is_current_on, is_safe, minutes_of,
}
import ./request { Leg, Request, max_legs }
import ./standby { UnderWay }

// Whether `offer` can take the place of `leg`, in a relay whose other legs are `rest`.
pub spec fn can_replace(request: Request, offer: Leg, leg: Leg, rest: [Leg]) -> Bool {
  offer.end == leg.end
    and minutes_of(offer) <= minutes_of(leg)
    and is_called_out(request, offer) == is_called_out(request, leg)
    and every other in rest { not clash(request, other, offer) }
}

// Whether one of `offers` can take the place of `leg`, whichever short relay that's in.
pub spec fn make_up_for(request: Request, offers: [Leg], leg: Leg) -> Bool {
  every rest: List<Leg> {
    if rest.size < 4 and can_replace(request, leg, leg, rest) {
      any offer in offers { can_replace(request, offer, leg, rest) }
    }
  }
}

spec fn is_new(request: Request, leg: Leg) -> Bool {
  is_safe(request, leg) and is_called_out(request, leg)
}

// Returns the legs that begin with `runs[first]`. Of two that are as good, the later is preferred.
pub fn starting_at(request: Request, first: Size) -> List<Leg> {
  require first < request.route.runs.size
  claim every leg in result { leg.first == first and is_safe(request, leg) }

  // Leaving out a leg never rules out a relay, or makes one take longer.
  claim every possible: Leg {
    if possible.first == first and is_safe(request, possible) {
      make_up_for(request, result, possible)
    }
  }

  // Any stretch that someone could drive is offered.
  claim every possible: Leg {
    if possible.first == first and is_safe(request, possible) {
      any leg in result { leg.end == possible.end }
    }
  }

  new_legs(request, first) + moved_legs(request, first)
}

// Returns each leg from `runs[first]` that a driver who is under way could have. Those that end
// nearest to where they do now come last.
fn moved_legs(request: Request, first: Size) -> List<Leg> {
  require first < request.route.runs.size
  claim every leg in result { leg.first == first and is_safe(request, leg) }
  claim every possible: Leg {
    if possible.first == first
        and is_safe(request, possible)
        and not is_called_out(request, possible) {
      any leg in result { can_replace(request, leg, possible, []) }
    }
  }

  var legs = List<Leg>()
  for standby, driver in request.standbys {
    invariant every possible: Leg {
      if possible.first == first
          and is_safe(request, possible)
          and not is_called_out(request, possible)
          and possible.standby < standby {
        any leg in legs { can_replace(request, leg, possible, []) }
      }
    }

    if driver.under_way is some(under_way) and under_way.first == first {
      legs.append(each_end(request, standby, under_way))
    }
  }

  legs.sorted_by(leg => -(leg.end - (request.standbys[leg.standby].under_way?.end else 0)).abs())
}

// Returns the leg of a driver who is under way, once with each end that it could have.
fn each_end(request: Request, standby: Size, under_way: UnderWay) -> List<Leg> {
  proved require standby < request.standbys.size
    and request.standbys[standby].under_way == under_way
  proved require under_way.first < request.route.runs.size
  claim every leg in result { leg.standby == standby and is_safe(request, leg) }
  claim every possible: Leg {
    if possible.standby == standby and is_safe(request, possible) {
      any leg in result { can_replace(request, leg, possible, []) }
    }
  }

  (runs, driver, first) = (request.route.runs[..], request.standbys[standby], under_way.first)
  var legs = List<Leg>()
  if not runs[first].starts_at_stop or runs[first].departs < request.now { return legs }

  for last in first..runs.size {
    invariant every at in first..last { is_current_on(driver, request.route.train_type, runs[at]) }
    invariant every at in first + 1..last { not runs[at].follows_booked_leg }
    invariant every leg in legs { leg.standby == standby and is_safe(request, leg) }
    invariant every possible: Leg {
      if possible.standby == standby and is_safe(request, possible) and possible.end <= last {
        any leg in legs { can_replace(request, leg, possible, []) }
      }
    }

    if last > first and runs[last].follows_booked_leg { break }
    if not driver.is_qualified(request.route.train_type, runs[last]) { break }
    if not runs[last].ends_at_stop { continue }

    trip = driver.extension_for(under_way, runs[last]) else continue
    if driver.obstacle_to_adding(trip) is none {
      legs.push(Leg { standby, first, end: last + 1, trip })
    }
  }

  legs
}

// Returns the legs from `runs[first]` that drivers could be called out for, shortest first.
fn new_legs(request: Request, first: Size) -> List<Leg> {
  require first < request.route.runs.size
  claim every leg in result { leg.first == first and is_safe(request, leg) }
  claim every possible: Leg {
    if possible.first == first and is_new(request, possible) {
      make_up_for(request, result, possible) and any leg in result { leg.end == possible.end }
    }
  }

  runs = request.route.runs
  var offers = List<Leg>()
  if not runs[first].starts_at_stop { return offers }

  var qualified = List.filled_by(request.standbys.size, index => Size(index))
  prove every index in 0..request.standbys.size {
    qualified[index] == index and qualified.has(index)
  }

  for last in first..runs.size {
    invariant every index in qualified {
      index < request.standbys.size and every at in first..last {
        is_current_on(request.standbys[index], request.route.train_type, runs[at])
      }
    }

    invariant every at in first + 1..last { not runs[at].follows_booked_leg }
    invariant every possible: Leg {
      if possible.first == first and is_new(request, possible) {
        if possible.end <= last {
          make_up_for(request, offers, possible) and any leg in offers { leg.end == possible.end }
        } else {
          qualified.has(possible.standby)
        }
      }
    }

    if last > first and runs[last].follows_booked_leg { break }

    qualified.retain(
      index => request.standbys[index].is_qualified(request.route.train_type, runs[last])
    )
    if runs[last].ends_at_stop {
      offers.append(cheapest_legs(request, qualified, first, last + 1))
    }
  }

  offers
}

// Only `max_legs` drivers are kept. The rest of a relay takes fewer than that, so one of them is
// always left for this leg, and no better relay is missed.
fn cheapest_legs(request: Request, qualified: [Size], first: Size, end: Size) -> List<Leg> {
  proved require first < end <= request.route.runs.size
  proved require request.route.runs[first].starts_at_stop
    and request.route.runs[end - 1].ends_at_stop
  proved require every at in first + 1..end { not request.route.runs[at].follows_booked_leg }
  proved require every index in qualified {
    index < request.standbys.size and every at in first..end {
      is_current_on(request.standbys[index], request.route.train_type, request.route.runs[at])
    }
  }

  claim every leg in result {
    leg.first == first and leg.end == end and is_new(request, leg)
  }

  claim every possible: Leg {
    if possible.first == first and possible.end == end and is_new(request, possible) {
      if qualified.has(possible.standby) {
        result.size > 0 and make_up_for(request, result, possible)
      }
    }
  }

  var legs = List<Leg>()
  for done, index in qualified {
    invariant is_shortlist(request, legs)
    invariant every leg in legs {
      leg.first == first and leg.end == end and is_new(request, leg)
    }

    invariant every possible: Leg {
      if possible.first == first and possible.end == end and is_new(request, possible) {
        if qualified[..done].has(possible.standby) { has_no_place_for(request, legs, possible) }
      }
    }

    driver = request.standbys[index]
    if driver.under_way is not none { continue }
    trip = driver.trip_for(request.route.runs[first], request.route.runs[end - 1]) else continue
    if driver.obstacle_to(trip, request.now) is not none { continue }

    shortlist(request, edit legs, Leg { standby: index, first, end, trip })
  }

  prove every possible: Leg {
    if possible.end == end
        and is_called_out(request, possible)
        and has_no_place_for(request, legs, possible) {
      make_up_for(request, legs, possible)
    }
  } by {
    one_is_left(request, legs, possible)
  }

  legs
}

spec fn is_shortlist(request: Request, legs: [Leg]) -> Bool {
  legs.size <= 4
    and (every leg in legs { is_called_out(request, leg) })
    and have_different_drivers(request, legs)
    and every i in 0..legs.size {
      every j in 0..i { minutes_of(legs[j]) <= minutes_of(legs[i]) }
    }
}

// The list has a leg that's as cheap from the same driver, or from four.
spec fn has_no_place_for(request: Request, legs: [Leg], leg: Leg) -> Bool {
  (legs.size == 4 and minutes_of(legs[3]) <= minutes_of(leg)) or any other in legs {
    driver_of(request, other) == driver_of(request, leg) and minutes_of(other) <= minutes_of(leg)
  }
}

// Three other legs can't take all of four drivers.
proof fn one_is_left(request: Request, legs: [Leg], leg: Leg) {
  require is_shortlist(request, legs) and has_no_place_for(request, legs, leg)
  require is_called_out(request, leg)
  require every other in legs { other.end == leg.end }
  claim make_up_for(request, legs, leg)
}

// Adds `leg` if it's among the cheapest, which come first. A driver takes up only one place.
fn shortlist(request: Request, edit legs: List<Leg>, leg: Leg) {
  proved require is_shortlist(request, legs) and is_called_out(request, leg)
  claim is_shortlist(request, legs)
  claim every kept in legs { kept == leg or (old legs).has(kept) }
  claim has_no_place_for(request, legs, leg)
  claim every other: Leg {
    if has_no_place_for(request, old legs, other) { has_no_place_for(request, legs, other) }
  }

  place = legs.find_where(other => other.trip.minutes() > leg.trip.minutes()) else legs.size
  if place >= max_legs { return }

  if legs.find_where(other => request.have_same_driver(other, leg)) is some(at) {
    if at < place { return }
    _ = legs.remove(at)
  }

  legs.insert(place, leg)
  legs.truncate(max_legs)
}
