// The routes by which controllers say how long a driver takes between two stations, as by taxi.
import error
import json { Json }
import sql { Row }
import server/db { Page, Tx }
import server/http { SignedIn }
import server/verbs { Verbs }
import ./access { Controller }
import ./delays { Disruption }
import ./names { Code }
import ./network
import ./paging { Paging }
import ./planning/route { Minutes }
import ./travel_changes { Way }

pub fn add_routes(edit router: http.Router<Text>) {
  router.query("GET /travel-times/:from", list_travel_times)
  router.change("PUT /travel-times/:from/:to", put_travel_time)
  router.change("DELETE /travel-times/:from/:to", delete_travel_time)
}

data TravelTime is Json, Row { to_station: Text, minutes: Int }

fn list_travel_times(
  _: SignedIn<Text>,
  edit tx: Tx,
  from: Code,
  paging: Paging,
) -> Page<TravelTime> {
  if not network.has_station(edit tx, from) { fail error.not_found() }
  travel_times: sql.Rows<TravelTime> = "select * from travel_time where from_station = {from}"
  tx.page<TravelTime>(travel_times, "to_station", paging.page())
}

data Allowance is Json { minutes: Minutes }

// A time holds both ways, and has a row for each.
fn put_travel_time(
  _: Controller,
  edit tx: Tx,
  from: Code,
  to: Code,
  given: Allowance,
) -> Disruption {
  if not network.has_station(edit tx, from) or not network.has_station(edit tx, to) {
    fail error.not_found()
  }

  if from == to {
    fail error.bad_request("Name two different stations.", code: "same_station")
  }

  tx.execute("""
    insert into travel_time values ({from}, {to}, {given.minutes}), ({to}, {from}, {given.minutes})
    on conflict (from_station, to_station) do update set minutes = excluded.minutes
    """)
  travel_changes.apply(edit tx, Way { one: from, other: to, minutes: given.minutes })
}

fn delete_travel_time(_: Controller, edit tx: Tx, from: Code, to: Code) -> Disruption {
  tx.must_change(
    "delete from travel_time where (from_station, to_station) in (({from}, {to}), ({to}, {from}))"
  )
  travel_changes.apply(edit tx, Way { one: from, other: to, minutes: none })
}
