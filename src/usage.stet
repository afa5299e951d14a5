// Keeps knowledge current when it's used.
import sql { Row }
import time { Date }
import server/db { Tx }
import ./calendar
import ./entries { Entry }
import ./knowledge { Day, Subject }
import ./times { Time }

// Returns false, and changes nothing, if the driver didn't know the subject on that day.
pub fn record(edit tx: Tx, driver: Str, subject: Subject, code: Str, day: Day) -> Bool {
  entry = tx.one<Entry>("""
    select * from {entries.all()} entry
    where driver = {driver} and subject = {subject} and code = {code}
    """)
    else return false

  renewed =
    knowledge.after_use(entry.period(), entry.last_used_on.day_number(), day) else return false
  tx.must_change("""
    update knowledge set last_used_on = {Date.from_day_number(renewed)}
    where driver = {driver} and subject = {subject} and code = {code}
    """)

  entries.catch_up(edit tx, entry)
  true
}

data Driven is Row { driver: Text, section: Text, arrives_at: Time }

pub fn record_diversion(edit tx: Tx, diversion_id: Int, train_type: Str) {
  driven = tx.all<Driven>("""
    select duty.driver, run.section, run.arrives_at
    from run join trip on trip.id = run.trip_id join duty on duty.id = trip.duty_id
    where run.diversion_id = {diversion_id} order by run.position
    """)

  for run in driven {
    // Knowledge that a trainer has withdrawn since the train ran stays withdrawn, and what has
    // lapsed under a shorter period stays lapsed.
    day = calendar.day_of(run.arrives_at.moment())
    _ = record(edit tx, run.driver, :section, run.section, day)
    _ = record(edit tx, run.driver, :train_type, train_type, day)
  }
}
