import ./samples { request_through, waiting_at }
import ./standby { Standby }

fn offered(letters: Str, standbys: List<Standby>, first: Size) -> List<(Int, Int)> {
  request = request_through(letters, standbys)
  starting_at(request, first).map(leg => (Int(leg.standby), Int(leg.end)))
}

test "a leg goes from stop to stop, as far as its driver knows the way" {
  expect offered("ABcDE", [waiting_at("A", "ABCDE")], 0) == [(0, 1), (0, 3), (0, 4)]
  expect offered("ABcDE", [waiting_at("A", "ABCDE")], 2) == []
  expect offered("ABcDE", [waiting_at("A", "ABC")], 0) == [(0, 1)]
  expect offered("ABcDE", [waiting_at("B", "BCDE")], 0) == []
}

test "a leg doesn't go on past one that another driver has" {
  var request = request_through("ABCDE", [waiting_at("A", "ABCDE")])
  request.route.runs[2].follows_booked_leg = true
  expect starting_at(request, 0).map(leg => Int(leg.end)) == [1, 2]
  expect starting_at(request, 2).map(leg => Int(leg.end)) == [3, 4]
}

test "the four drivers with the shortest trips are offered, and the earlier wins a tie" {
  standbys = ["C", "C", "C", "C", "B", "A"].map(station => waiting_at(station, "ABC"))
  expect offered("AB", standbys, 0) == [(4, 1), (5, 1), (0, 1), (1, 1)]
}

test "a driver with several duties is offered once, with their shortest trip" {
  duties = ["C", "C", "A", "B", "C"].map(station => Standby {
    ..waiting_at(station, "ABC"),
    driver: "ANN",
  })

  expect offered("AB", duties + [waiting_at("C", "ABC")], 0) == [(2, 1), (5, 1)]
}
