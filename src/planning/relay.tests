import ./offers
import ./samples { request_through, waiting_at }
import ./standby { Standby, UnderWay }

// Returns each leg's driver, and where it ends.
fn found(letters: Str, standbys: List<Standby>) -> List<(Int, Int)> {
  request = request_through(letters, standbys)
  offered = List.filled_by(letters.size - 1, first => offers.starting_at(request, first))
  furthest(request, offered).legs.map(leg => (Int(leg.standby), Int(leg.end)))
}

test "one driver is chosen over a relay, even one that takes fewer minutes" {
  var far = waiting_at("Z", "ABC")
  far.travel["A"] = 200
  expect found("ABC", [waiting_at("A", "AB"), waiting_at("B", "BC"), far]) == [(2, 2)]
}

test "the handover is where it takes the fewest minutes" {
  expect found("ABCD", [waiting_at("A", "ABC"), waiting_at("B", "BCD")]) == [(0, 1), (1, 3)]
  expect found("ABCD", [waiting_at("A", "ABC"), waiting_at("C", "BCD")]) == [(0, 2), (1, 3)]
}

test "the best driver for the first leg is kept for a later one, if nobody else can drive that" {
  var ann = waiting_at("A", "ABCD")
  _ = ann.knowledge.sections.swap_remove("BC")
  expect found("ABCD", [ann, waiting_at("Z", "AB"), waiting_at("B", "BC")])
    == [(1, 1), (2, 2), (0, 3)]
}

test "a relay has at most four drivers" {
  standbys = ["AB", "BC", "CD", "DE", "EF"].map(line => waiting_at(line[..1], line))
  expect found("ABCDEF", standbys) == [(0, 1), (1, 2), (2, 3), (3, 4)]
}

// A driver who is booked for `runs[first..end]`, and stays with the train to the end of the line.
fn under_way(line: Str, first: Size, end: Size) -> Standby {
  Standby {
    ..waiting_at("Z", line),
    under_way: UnderWay { trip_id: 1, first, end, furthest: 900, back_at: 920 },
  }
}

test "drivers who are under way don't count among the four" {
  others = ["BC", "CD", "EF", "FG"].map(line => waiting_at(line[..1], line))
  expect found("ABCDEFG", [under_way("AB", 0, 1), under_way("DE", 3, 4)] + others)
    == [(0, 1), (2, 2), (3, 3), (1, 4), (4, 5), (5, 6)]
}

test "a leg that's under way keeps its end, if moving it would be no better" {
  end = each(Size(1), Size(2))
  expect found("ABCDE", [under_way("ABCD", 0, end), under_way("ABCDE", end, 3)])
    == [(0, end), (1, 4)]
}

test "many legs under way are searched quickly, even if one driver is wanted twice" {
  line = "ABCDEFGHIJKLMNOPQRSTUVWXYZ"
  var standbys = List.filled_by(22, at => under_way(line[..23], at, at + 1))
  var ann = waiting_at("A", line)
  _ = ann.knowledge.sections.swap_remove("XY")
  standbys += [ann, waiting_at("X", "XY")]
  expect found(line, standbys).last() == (23, 24)
}
