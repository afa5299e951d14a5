import ./samples { request_through, waiting_at }
import ./standby { Standby, Trip }

fn gaps(letters: Str, standbys: List<Standby>) -> List<(Int, Reason)> {
  match plan(request_through(letters, standbys)) {
    :covered(_) => []
    :uncovered(found) => found.map(gap => (Int(gap.position), gap.reason))
  }
}

test "only the sections that nobody can cover are named" {
  expect gaps("ABCD", [waiting_at("A", "AB"), waiting_at("C", "CD")]) == [(1, :route_not_known)]
  expect gaps("ABC", []) == [(0, :route_not_known), (1, :route_not_known)]
}

test "drivers don't change where the train doesn't stop" {
  standbys = [waiting_at("A", "AB"), waiting_at("B", "BC")]
  expect gaps("ABC", standbys) == []
  expect gaps("AbC", standbys) == [(0, :no_stop_for_handover), (1, :no_stop_for_handover)]
}

test "the reason is that of the driver who comes nearest" {
  ann = waiting_at("A", "AB")
  var new_to_the_train = copy ann
  new_to_the_train.knowledge.train_types.clear()

  ranked: List<(Standby, Reason)> = [
    (new_to_the_train, :train_not_known),
    (Standby { ..ann, travel: Map() }, :no_travel_time),
    (Standby { ..ann, starts: 596 }, :cannot_reach_in_time),
    (Standby { ..ann, booked: [Trip { sets_off: 590, back_at: 600 }] }, :already_booked),
    (Standby { ..ann, minutes: 34 }, :not_enough_duty),
  ]

  for at, (_, reason) in ranked {
    standbys = ranked[..=at].map(pair => pair.0)
    expect gaps("AB", standbys) == [(0, reason)]
      and gaps("AB", standbys.reversed()) == [(0, reason)]
  }
}

test "if the legs don't join up, the sections past the furthest relay are named" {
  // Bo could board at B, but Ann has no way back from there.
  var ann = waiting_at("A", "ABC"), bo = waiting_at("B", "BCD")
  _ = ann.travel.swap_remove("B")
  _ = bo.travel.swap_remove("C")
  expect gaps("ABCD", [ann, bo]) == [(2, :no_relay)]
  expect gaps("ABCDEF", ["AB", "BC", "CD", "DE", "EF"].map(line => waiting_at(line[..1], line)))
    == [(4, :no_relay)]
}
