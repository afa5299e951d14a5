// The routes by which controllers submit diversions, and follow them.
import error
import format
import json { Json }
import sql { Row }
import server/db { Page, Tx }
import server/http { Created, SignedIn }
import server/row
import server/verbs { Verbs }
import ./access { Controller }
import ./bookings
import ./covering
import ./delays { Disruption }
import ./names { Code }
import ./network
import ./paging { Paging }
import ./planning/reasons { Reason }
import ./refusals { invalid }
import ./retiming
import ./times { Time }
import ./timetable { Calls, TimedRun }
import ./usage

// The longest route takes a few seconds to plan if a thousand drivers know all of it.
pub const planning_limit = 20s

pub fn add_routes(edit router: http.Router<Text>) {
  router.read("GET /diversions", list_diversions)
  router.query("GET /diversions/:id", show_diversion)
  router.change_then("POST /diversions/:id/cancel", cancel, show_changed)
  router.change_then("POST /diversions/:id/complete", complete, show_changed)
  router.change_then("PUT /diversions/:id/times", retime, show_retimed)

  router.with(http.Options { cpu: planning_limit }, planning => {
    planning.change_then("POST /diversions", submit, show_new)
    planning.change_then("POST /diversions/:id/cover", cover, show_changed)
  })
}

pub type Status = uncovered | covered | completed | canceled
pub Status is Json, Row

data Diversion is Json, Row {
  id: Int,
  train: Text,
  train_type: Text,
  status: Status,
  departs_at: Time,
  arrives_at: Time,
}

data Filter is http.Query { status: Status? = none }

// The latest come first.
fn list_diversions(_: SignedIn<Text>, filter: Filter, paging: Paging) -> Page<Diversion> {
  var diversions: sql.Rows<Diversion> = "select * from diversion"
  if filter.status is some(status) { diversions = diversions.where("status = {status}") }
  db.page<Diversion>(diversions, "id desc", paging.page())
}

fn find(edit tx: Tx, id: Int) -> Diversion {
  error.found(tx.one<Diversion>("select * from diversion where id = {id}"))
}

data LegView is Json, Row {
  driver: Text,
  duty_id: Int,
  sets_off_at: Time,
  from_station: Text,
  departs_at: Time,
  to_station: Text,
  arrives_at: Time,
  back_at: Time,
  duty_minutes: Int,
  sections: List<Text>,
}

data GapView is Json, Row { section: Text, from_station: Text, to_station: Text, reason: Reason }

data Detail is Json {
  diversion: format.Flat<Diversion>,
  legs: List<LegView>,
  uncovered: List<GapView>,
  route: List<TimedRun>,
}

fn detail(edit tx: Tx, id: Int) -> Detail {
  Detail {
    diversion: format.Flat(find(edit tx, id)),
    legs: tx.all<LegView>("""
      select duty.driver, trip.*,
        (extract(epoch from trip.back_at - trip.sets_off_at) / 60)::bigint as duty_minutes,
        array_agg(run.section order by run.position) as sections
      from run join trip on trip.id = run.trip_id join duty on duty.id = trip.duty_id
      where run.diversion_id = {id}
      group by trip.id, duty.id order by min(run.position)
      """),
    uncovered: tx.all<GapView>(
      "select * from run where diversion_id = {id} and reason is not null order by position"
    ),
    route: tx.all<TimedRun>("select * from run where diversion_id = {id} order by position"),
  }
}

fn show_diversion(_: SignedIn<Text>, edit tx: Tx, id: Int) -> Detail { detail(edit tx, id) }

fn show_new(_: Controller, edit tx: Tx, id: Int) -> Created<Detail>? {
  Created(detail(edit tx, id))
}

fn show_changed(_: Controller, edit tx: Tx, id: Int) -> Detail? { detail(edit tx, id) }

// A change returns only the diversion's id, and its reply is made afresh from that. So a repeated
// request is never shown a plan that has since fallen through.
type Changed = http.Noted<db.NoNote, Int>

fn changed(id: Int) -> Changed { http.Noted { note: (), reply: id } }

data NewDiversion is Json {
  train: Code,
  train_type: Code,
  origin: Code,
  departs_at: Time,
  calls: Calls,
}

data NewRun is Row { diversion_id: Int, position: Int, run: TimedRun }

// The database refuses a second diversion of the same train at the same time.
fn submit(_: Controller, edit tx: Tx, new: NewDiversion) -> Changed {
  if not network.has_train_type(edit tx, new.train_type) {
    fail invalid("train_type", "isn't a train type", "unknown_train_type")
  }

  if new.departs_at.minute < times.now().minute {
    fail invalid("departs_at", "is in the past", "in_the_past")
  }

  sections = network.find_sections(edit tx, new.calls.map(call => call.via))
  runs = timetable.runs(new.origin, new.departs_at, new.calls, sections)
  id = row.required(tx.execute_one<Int>("""
    insert into diversion (train, train_type, status, departs_at, arrives_at)
    values (
      {new.train}, {new.train_type}, 'uncovered', {new.departs_at}, {runs[runs.size - 1].arrives_at})
    returning id
    """))

  _ = tx.insert_all_into("run", List.filled_by(runs.size, position => NewRun {
    diversion_id: id,
    position,
    run: runs[position],
  }))

  covering.cover(edit tx, id, new.train_type)
  changed(id)
}

fn wrong_status(status: Status) -> error.Error {
  error.conflict("The diversion is {status}.", code: "wrong_status")
}

// Looks again for the drivers that are missing.
fn cover(_: Controller, edit tx: Tx, id: Int) -> Changed {
  diversion = find(edit tx, id)
  match diversion.status {
    :uncovered => covering.cover(edit tx, id, diversion.train_type)
    :covered => {}
    :completed | :canceled => fail wrong_status(diversion.status)
  }

  changed(id)
}

data NewTimes is Json { departs_at: Time, calls: Calls }

// The lists say what this request did, so a repeat gets them as they were.
data Retime is Json { id: Int, lists: Disruption }
data RetimeView is Json { detail: format.Flat<Detail>, lists: format.Flat<Disruption> }

fn retime(_: Controller, edit tx: Tx, id: Int, new: NewTimes) -> http.Noted<db.NoNote, Retime> {
  diversion = find(edit tx, id)
  match diversion.status {
    :uncovered | :covered => {}
    :completed | :canceled => fail wrong_status(diversion.status)
  }

  (before, now) = (bookings.runs_of(edit tx, id), times.now())
  sections = network.find_sections(edit tx, new.calls.map(call => call.via))
  after = timetable.runs(before[0].run.from_station, new.departs_at, new.calls, sections)
  timetable.check_new_times(before.map(stored => stored.run), after, now)

  lists = retiming.apply(edit tx, id, diversion.train_type, before, after, now)
  http.Noted { note: (), reply: Retime { id, lists } }
}

fn show_retimed(_: Controller, edit tx: Tx, done: Retime) -> RetimeView? {
  RetimeView { detail: format.Flat(detail(edit tx, done.id)), lists: format.Flat(done.lists) }
}

fn cancel(_: Controller, edit tx: Tx, id: Int) -> Changed {
  match find(edit tx, id).status {
    :uncovered | :covered => {
      tx.must_change("update diversion set status = 'canceled' where id = {id}")
      bookings.cancel(edit tx, id)
    }
    :canceled => {}
    :completed => fail wrong_status(:completed)
  }

  changed(id)
}

// Says that the train ran as planned, which is what renews its drivers' knowledge.
fn complete(_: Controller, edit tx: Tx, id: Int) -> Changed {
  diversion = find(edit tx, id)
  match diversion.status {
    :covered => {
      if diversion.arrives_at.minute >= times.now().minute {
        fail error.conflict("The train isn't due to have arrived yet.", code: "not_arrived")
      }

      tx.must_change("update diversion set status = 'completed' where id = {id}")
      usage.record_diversion(edit tx, id, diversion.train_type)
    }
    :completed => {}
    :uncovered | :canceled => fail wrong_status(diversion.status)
  }

  changed(id)
}
