// The routes by which controllers say where and when drivers are waiting.
import error
import json { Json }
import sql { Row }
import server/db { Page, Tx }
import server/http { Created, SignedIn }
import server/row
import server/verbs { Verbs }
import ./access { Controller }
import ./names { Code }
import ./network
import ./paging { Paging }
import ./planning/route { Minutes }
import ./refusals { invalid }
import ./releases { Released }
import ./times { Time }
import ./training
import ./trips

pub fn add_routes(edit router: http.Router<Text>) {
  router.read("GET /duties", list_duties)
  router.change("POST /duties", add_duty)
  router.change("POST /duties/:id/end", end_duty)
}

data Duty is Json, Row {
  id: Int,
  driver: Text,
  station: Text,
  starts_at: Time,
  ends_at: Time,
  minutes: Int,
  minutes_left: Int,
}

data Filter is http.Query { driver: Code? = none }

// Lists the duties that haven't ended.
fn list_duties(_: SignedIn<Text>, filter: Filter, paging: Paging) -> Page<Duty> {
  var duties: sql.Rows<Duty> = """
    select *, minutes - (
        select coalesce(sum(extract(epoch from back_at - sets_off_at)) / 60, 0)::bigint
        from trip where duty_id = duty.id
      ) as minutes_left
    from duty where ends_at > {times.now()}
    """
  if filter.driver is some(driver) { duties = duties.where("driver = {driver}") }
  db.page<Duty>(duties, "id", paging.page())
}

data NewDuty is Json {
  driver: Code,
  station: Code,
  starts_at: Time,
  ends_at: Time,
  minutes: Minutes,
}

data Added is Json, Row { id: Int }

// The database refuses a duty that overlaps another of the driver's.
fn add_duty(_: Controller, edit tx: Tx, new: NewDuty) -> Created<Added> {
  if not training.has_driver(edit tx, new.driver) {
    fail invalid("driver", "isn't a driver", "unknown_driver")
  }

  if not network.has_station(edit tx, new.station) {
    fail invalid("station", "isn't a station", "unknown_station")
  }

  if new.ends_at.minute <= new.starts_at.minute {
    fail invalid("ends_at", "must be after starts_at", "out_of_order")
  }

  Created(row.required(tx.execute_one<Added>("""
    insert into duty (driver, station, starts_at, ends_at, minutes)
    values ({new.driver}, {new.station}, {new.starts_at}, {new.ends_at}, {new.minutes})
    returning id
    """)))
}

// Stands the driver down from now, as when they fall ill. A duty that hasn't begun is deleted.
fn end_duty(_: Controller, edit tx: Tx, id: Int) -> Released {
  starts_at = error.found(tx.one<Time>("select starts_at from duty where id = {id}"))
  now = times.now()
  released = releases.for_ended_duty(edit tx, id, now)

  if starts_at.minute >= now.minute {
    tx.must_change("delete from duty where id = {id}")
  } else {
    trips.stand_down(edit tx, id, now)
    tx.execute("update duty set ends_at = least(ends_at, {now}), was_ended = true where id = {id}")
  }

  released
}
