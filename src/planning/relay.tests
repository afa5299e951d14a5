import ./offers
import ./samples { request_through, waiting_at }
import ./standby { Standby }

// Returns each leg's driver, and where it ends.
fn found(letters: Str, standbys: List<Standby>) -> List<(Int, Int)> {
  request = request_through(letters, standbys)
  offered = List.filled_by(letters.size - 1, first => offers.starting_at(request, first))
  furthest(request, offered).legs.map(leg => (Int(leg.standby), Int(leg.end)))
}

test "one driver is chosen over a relay, even one that takes fewer minutes" {
  var far = waiting_at("Z", "ABC")
  far.travel["A"] = 200
  expect found("ABC", [waiting_at("A", "AB"), waiting_at("B", "BC"), far]) == [(2, 2)]
}

test "the handover is where it takes the fewest minutes" {
  expect found("ABCD", [waiting_at("A", "ABC"), waiting_at("B", "BCD")]) == [(0, 1), (1, 3)]
  expect found("ABCD", [waiting_at("A", "ABC"), waiting_at("C", "BCD")]) == [(0, 2), (1, 3)]
}

test "the best driver for the first leg is kept for a later one, if nobody else can drive that" {
  var ann = waiting_at("A", "ABCD")
  _ = ann.knowledge.sections.swap_remove("BC")
  expect found("ABCD", [ann, waiting_at("Z", "AB"), waiting_at("B", "BC")])
    == [(1, 1), (2, 2), (0, 3)]
}

test "a relay has at most four drivers" {
  standbys = ["AB", "BC", "CD", "DE", "EF"].map(line => waiting_at(line[..1], line))
  expect found("ABCDEF", standbys) == [(0, 1), (1, 2), (2, 3), (3, 4)]
}
