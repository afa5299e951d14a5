// The terms and the lemma that only relay.stet's proofs use.
part of relay

// Whether `rival` is among the relays that `search` has to consider.
spec fn goes_on_from(
  request: Request,
  offers: [List<Leg>],
  partial: Relay,
  room: Int,
  rival: [Leg],
) -> Bool {
  is_short_relay(request, rival)
    and are_offered(offers, rival)
    and partial.legs.size < rival.size <= partial.legs.size + room
    and partial.legs.is_prefix_of(rival)
}

spec fn Relay.matches(self, rival: [Leg]) -> Bool {
  @score().matches(end_of(rival), total_minutes(rival))
}

// Swaps each of the rival's legs for an offer, from `at` on, which makes it no worse.
proof fn offers_suffice(request: Request, offers: [List<Leg>], best: Relay, rival: [Leg], at: Int) {
  require are_safe(request, offers) and are_enough(request, offers)
  require every other: List<Leg> {
    if is_short_relay(request, other) and are_offered(offers, other) {
      best.is_as_good_as(request, other)
    }
  }

  require is_short_relay(request, rival)
    and 0 <= at <= rival.size
    and are_offered(offers, rival[..at])
  claim best.is_as_good_as(request, rival)
  decreases rival.size - at

  if at == rival.size { return }
  (leg, rest) = (rival[at], rival.without(at))
  prove can_replace(request, leg, leg, rest)
  if offers[leg.first].first_where(offer => can_replace(request, offer, leg, rest)) is some(offer) {
    swapped = rival.with_item_at(at, offer)
    offers_suffice(request, offers, best, swapped, at + 1)
  }
}
