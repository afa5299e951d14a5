// Books drivers for a diversion. Each leg is a row of `trip`, and each run names the trip that
// drives it, so no section can have two drivers.
import server/db { Tx }
import server/row
import ./calendar
import ./planning/planner
import ./planning/promises { is_safe }
import ./planning/request { Leg, Request }
import ./planning/route { Minute }
import ./roster
import ./times { Time }
import ./timetable { StoredRun }

type StillUncovered {}

// Books the drivers that a diversion lacks, or notes why there are none. Those who are booked have
// been told, so their legs only change if that's what it takes to cover the train.
pub fn cover(edit tx: Tx, diversion_id: Int, train_type: Str) {
  if fill(edit tx, diversion_id, train_type, find_gaps(edit tx, diversion_id)) { return }

  now = times.now()
  movable = tx.all<Int>("""
    select distinct trip.id from run join trip on trip.id = run.trip_id
    where run.diversion_id = {diversion_id} and trip.sets_off_at >= {now}
    """)
  if movable.is_empty() { return }

  tx.savepoint(attempt => {
    attempt.execute("update run set trip_id = null where trip_id = any({movable})")
    refund(edit attempt, movable, now)
    for stretches in ways_to_plan(find_gaps(edit attempt, diversion_id)) {
      fill_all(edit attempt, diversion_id, train_type, stretches) catch StillUncovered(_) {
        continue
      }

      return
    }

    fail StillUncovered {}
  }) catch StillUncovered(_) {}
}

// The runs that one search plans.
type Stretch = List<StoredRun>

// Gaps that are planned in turn can each have a relay of their own, but one may take a driver that
// another can't do without. Planning them as one finds any short relay that fills them all.
fn ways_to_plan(gaps: [Stretch]) -> List<List<Stretch>> {
  if gaps.size == 1 { return [copy gaps] }
  [copy gaps, gaps.reversed(), [gaps.flat_map(gap => gap)]]
}

// Returns each stretch of the route that has no driver.
fn find_gaps(edit tx: Tx, diversion_id: Int) -> List<Stretch> {
  runs =
    tx.all<StoredRun>("select * from run where diversion_id = {diversion_id} order by position")
  var gaps = List<Stretch>()
  for stretch in runs.chunks_by(run => run.trip_id) {
    if stretch[0].trip_id is none { gaps.push(copy stretch) }
  }

  gaps
}

// Like `fill`, but fails and books nobody unless the train is covered.
fn fill_all(edit tx: Tx, diversion_id: Int, train_type: Str, stretches: [Stretch]) {
  tx.savepoint(attempt => {
    if not fill(edit attempt, diversion_id, train_type, stretches) { fail StillUncovered {} }
  })
}

// Plans each stretch in turn. Returns whether the train is now covered.
fn fill(edit tx: Tx, diversion_id: Int, train_type: Str, stretches: [Stretch]) -> Bool {
  tx.execute("update run set reason = null where diversion_id = {diversion_id}")
  for stretch in stretches { cover_stretch(edit tx, diversion_id, train_type, stretch) }

  changed = tx.execute_and_count("""
    update diversion set status = 'covered'
    where id = {diversion_id}
      and not exists (select 1 from run where diversion_id = {diversion_id} and trip_id is null)
    """)
  changed == 1
}

fn cover_stretch(edit tx: Tx, diversion_id: Int, train_type: Str, stretch: [StoredRun]) {
  request = roster.request_for(edit tx, train_type, stretch, times.now().minute)
  match planner.plan(request) {
    :covered(legs) => for leg in legs { book(edit tx, diversion_id, stretch, request, leg) }
    :uncovered(gaps) => for gap in gaps {
      tx.must_change("""
        update run set reason = {gap.reason}
        where diversion_id = {diversion_id} and position = {stretch[gap.position].position}
        """)
    }
  }
}

fn book(edit tx: Tx, diversion_id: Int, stretch: [StoredRun], request: Request, leg: Leg) {
  proved require is_safe(request, leg)

  (first, last) = (stretch[leg.first], stretch[leg.end - 1])
  trip_id = row.required(tx.execute_one<Int>("""
    insert into trip (duty_id, sets_off_at, from_station, departs_at, to_station, arrives_at, back_at)
    values (
      {request.standbys[leg.standby].duty_id}, {Time { minute: Minute(leg.trip.sets_off) }},
      {first.run.from_station}, {first.run.departs_at}, {last.run.to_station}, {last.run.arrives_at},
      {Time { minute: Minute(leg.trip.back_at) }})
    returning id
    """))

  // The database checks the driver's knowledge against these.
  days = stretch[leg.first..leg.end].map(stored => calendar.date_of(stored.run.arrives_at.moment()))
  tx.must_change("""
    update run
    set trip_id = {trip_id}, arrives_on = ({days}::date[])[position - {first.position}::int + 1]
    where diversion_id = {diversion_id} and position between {first.position} and {last.position}
    """)
}

// Frees the drivers whose legs aren't over.
pub fn cancel(edit tx: Tx, diversion_id: Int) {
  now = times.now()
  trip_ids = tx.all<Int>("""
    select distinct trip.id from run join trip on trip.id = run.trip_id
    where run.diversion_id = {diversion_id} and trip.arrives_at >= {now}
    """)

  tx.execute("""
    update run set trip_id = null, reason = null
    where diversion_id = {diversion_id} and (trip_id is null or trip_id = any({trip_ids}))
    """)
  refund(edit tx, trip_ids, now)
}

// A driver who has set off isn't waiting any more, so their trip keeps its time and its minutes.
pub fn refund(edit tx: Tx, trip_ids: [Int], now: Time) {
  tx.execute("delete from trip where id = any({trip_ids}) and sets_off_at >= {now}")
}
