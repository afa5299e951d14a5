// The terms and the lemmas that only relay.stet's proofs use.
part of relay

// Different drivers take the train from `runs[at]`, each from where the last left it.
spec fn go_on_from(request: Request, legs: [Leg], at: Int) -> Bool {
  have_different_drivers(request, legs) and every i, leg in legs {
    is_safe(request, leg) and leg.first == if i == 0 { at } else { legs[i - 1].end }
  }
}

spec fn end_from(legs: [Leg], at: Int) -> Int {
  if legs.size == 0 { at } else { legs[legs.size - 1].end }
}

spec fn avoid(request: Request, legs: [Leg], taken: [Leg]) -> Bool {
  every leg in legs {
    every other in taken { not clash(request, leg, other) }
  }
}

spec fn are_called_out(request: Request, legs: [Leg]) -> Bool {
  every leg in legs { is_called_out(request, leg) }
}

// Whether `legs` are among the relays that `best_from` has to consider.
spec fn are_possible(request: Request, legs: [Leg], at: Int, room: Int, taken: [Leg]) -> Bool {
  go_on_from(request, legs, at)
    and count_called_out(request, legs) <= room
    and avoid(request, legs, taken)
}

spec fn Relay.is_sound(self, request: Request, at: Int, room: Int) -> Bool {
  go_on_from(request, @legs, at)
    and @score.end == end_from(@legs, at)
    and @score.drivers == count_called_out(request, @legs)
    and @score.drivers == @called_out.size
    and @score.drivers <= room
    and @score.minutes == total_minutes(@legs)
    and (every leg in @called_out { is_called_out(request, leg) and @legs.has(leg) })
    and every leg in @legs { @called_out.has(leg) or not is_called_out(request, leg) }
}

// Whether getting to `end` with these drivers and minutes would be no better than this.
spec fn Score.matches(self, end: Int, drivers: Int, minutes: Int) -> Bool {
  end < @end
    or (end == @end and (drivers > @drivers or (drivers == @drivers and minutes >= @minutes)))
}

spec fn Relay.matches(self, request: Request, rival: [Leg], at: Int) -> Bool {
  @score.matches(end_from(rival, at), count_called_out(request, rival), total_minutes(rival))
}

// One of `relays` is as good as `rival`, and needs none of the drivers of `taken`.
spec fn have_match(request: Request, relays: [Relay], rival: [Leg], at: Int, taken: [Leg]) -> Bool {
  any relay in relays {
    avoid(request, relay.legs, taken) and relay.matches(request, rival, at)
  }
}

spec fn are_alternatives(request: Request, relays: [Relay], at: Int, room: Int) -> Bool {
  (every relay in relays { relay.is_sound(request, at, room) }) and every rival: List<Leg> {
    every taken: List<Leg> {
      if taken.size + room <= 4 and are_possible(request, rival, at, room, taken) {
        have_match(request, relays, rival, at, taken)
      }
    }
  }
}

// `rival` could still follow if the drivers of `more` had been taken too.
spec fn leaves_room_for(
  request: Request,
  rival: [Leg],
  at: Int,
  room: Int,
  taken: [Leg],
  more: [Leg],
) -> Bool {
  taken.size + more.size + room <= 4
    and are_possible(request, rival, at, room, taken)
    and avoid(request, rival, more)
}

spec fn have_match_without(
  request: Request,
  relays: [Relay],
  rival: [Leg],
  at: Int,
  taken: [Leg],
  more: [Leg],
) -> Bool {
  any relay in relays {
    avoid(request, relay.legs, taken)
      and avoid(request, relay.legs, more)
      and relay.matches(request, rival, at)
  }
}

// Whichever drivers are taken besides those of `taken`, one of `relays` is the best that's left.
spec fn suffice(request: Request, relays: [Relay], at: Int, room: Int, taken: [Leg]) -> Bool {
  every rival: List<Leg> {
    every more: List<Leg> {
      if leaves_room_for(request, rival, at, room, taken, more) {
        have_match_without(request, relays, rival, at, taken, more)
      }
    }
  }
}

// If `more` takes one of the best relay's drivers, the alternatives without that driver have a
// match.
proof fn best_or_an_alternative(
  request: Request,
  relays: [Relay],
  best: Relay,
  at: Int,
  room: Int,
  taken: [Leg],
  rival: [Leg],
  more: [Leg],
) {
  require relays.has(best) and best.is_sound(request, at, room) and avoid(request, best.legs, taken)
  require every leg in best.called_out { suffice(request, relays, at, room, taken + [leg]) }
  require leaves_room_for(request, rival, at, room, taken, more)
    and best.matches(request, rival, at)
  claim have_match_without(request, relays, rival, at, taken, more)

  leg = best.legs.first_where(own => not avoid(request, [own], more)) else return
  index = more.find_where(other => clash(request, leg, other)) else return
  prove suffice(request, relays, at, room, taken + [leg])
  prove leaves_room_for(request, rival, at, room, taken + [leg], more.without(index))
  prove have_match_without(request, relays, rival, at, taken + [leg], more.without(index))
}

spec fn is_filled_from(request: Request, onward: Onward, from: Int) -> Bool {
  0 <= from and onward.size == request.route.runs.size + 1 and every at in from..onward.size {
    onward[at].size == 5
      and every room, relays in onward[at] { are_alternatives(request, relays, at, room) }
  }
}

spec fn drivers_for(request: Request, leg: Leg) -> Int {
  if is_called_out(request, leg) { 1 } else { 0 }
}

// Taking `leg` and then `rest` is ruled out, or does no better than `score`.
spec fn Score.matches_with(self, request: Request, leg: Leg, rest: Relay, taken: [Leg]) -> Bool {
  if avoid(request, rest.legs, taken) and avoid(request, rest.legs, [leg]) {
    @matches(
      rest.score.end,
      drivers_for(request, leg) + rest.score.drivers,
      minutes_of(leg) + rest.score.minutes,
    )
  }
}

// No way to go on from `leg` does better than `score`.
spec fn Score.matches_all_after(
  self,
  request: Request,
  onward: Onward,
  leg: Leg,
  room: Int,
  taken: [Leg],
) -> Bool {
  left = room - drivers_for(request, leg)
  if leg.end < onward.size and 0 <= left < onward[leg.end].size and avoid(request, [leg], taken) {
    every rest in onward[leg.end][left] { @matches_with(request, leg, rest, taken) }
  }
}

proof fn splits(request: Request, legs: [Leg], at: Int) {
  require go_on_from(request, legs, at) and legs.size > 0
  claim go_on_from(request, legs[1..], legs[0].end) and avoid(request, legs[1..], [legs[0]])
  claim count_called_out(request, legs)
    == drivers_for(request, legs[0]) + count_called_out(request, legs[1..])
  claim total_minutes(legs) == minutes_of(legs[0]) + total_minutes(legs[1..])
  claim end_from(legs, at) == end_from(legs[1..], legs[0].end)
}

// An offer can stand in for a leg that goes between `taken` and `rest`.
proof fn has_stand_in(
  request: Request,
  offers: [Leg],
  leg: Leg,
  taken: [Leg],
  rest: Relay,
  room: Int,
) {
  require make_up_for(request, offers, leg) and rest.is_sound(request, leg.end, room)
  require taken.size + drivers_for(request, leg) + room <= 4
  require avoid(request, [leg], taken) and avoid(request, rest.legs, [leg])
  claim any offer in offers {
    can_replace(request, offer, leg, [])
      and avoid(request, [offer], taken)
      and avoid(request, rest.legs, [offer])
  }

  if is_called_out(request, leg) {
    prove can_replace(request, leg, leg, taken + rest.called_out)
  } else {
    prove can_replace(request, leg, leg, [])
  }
}

// The rest of a rival is matched by one of the alternatives, and its first leg by an offer.
proof fn offers_suffice(
  request: Request,
  offers: [List<Leg>],
  onward: Onward,
  at: Int,
  room: Int,
  taken: [Leg],
  score: Score,
  rival: [Leg],
) {
  require are_safe(request, offers)
    and are_enough(request, offers)
    and is_filled_from(request, onward, at + 1)
  require 0 <= at < offers.size and 0 <= room and taken.size + room <= 4
  require every leg in offers[at] { score.matches_all_after(request, onward, leg, room, taken) }
  require are_possible(request, rival, at, room, taken) and rival.size > 0
  claim score.matches(end_from(rival, at), count_called_out(request, rival), total_minutes(rival))

  (leg, tail) = (rival[0], rival[1..])
  left = room - drivers_for(request, leg)
  before = if is_called_out(request, leg) { taken + [leg] } else { taken }
  splits(request, rival, at)
  prove are_possible(request, tail, leg.end, left, before)
  prove are_alternatives(request, onward[leg.end][left], leg.end, left)
  prove have_match(request, onward[leg.end][left], tail, leg.end, before)
  if onward[leg.end][left].first_where(
    relay => avoid(request, relay.legs, before) and relay.matches(request, tail, leg.end)
  ) is some(rest) {
    prove avoid(request, rest.legs, taken) and avoid(request, rest.legs, [leg])
    has_stand_in(request, offers[at], leg, taken, rest, left)
  }
}

proof fn covers_each_section_once(request: Request, legs: [Leg]) {
  require is_short_relay(request, legs)
  claim is_relay_to(request, legs, end_of(legs))
  decreases legs.size

  if legs.size > 0 { covers_each_section_once(request, legs[..legs.size - 1]) }
}
