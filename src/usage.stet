// Keeps knowledge current when it's used.
import time { Date }
import server/db { Tx }
import ./knowledge { Day, Subject }

// Returns false, and changes nothing, if the driver didn't know the subject on that day.
pub fn record(edit tx: Tx, driver: Str, subject: Subject, code: Str, day: Day) -> Bool {
  last_used = tx.one<Date>("""
    select last_used_on from knowledge
    where driver = {driver} and subject = {subject} and code = {code}
    """)

  renewed =
    knowledge.after_use(subject, last_used.map(date => date.day_number()), day) else return false
  tx.must_change("""
    update knowledge set last_used_on = {Date.from_day_number(renewed)}
    where driver = {driver} and subject = {subject} and code = {code}
    """)
  true
}
