// What's recorded of each driver's knowledge, with how long it lasts. It's read from here whether
// it's to be shown, renewed or booked on, so that those can't disagree.
import sql { Row }
import time { Date }
import server/db { Tx }
import ./knowledge { Day, LapseDays, Period, Subject }

pub data Entry is Row {
  driver: Text,
  subject: Subject,
  code: Text,
  last_used_on: Date,
  lapse_days: LapseDays?,  // for a section: its period, or a shorter one that this has kept
  lengthened_on: Date?,    // when it missed a longer period, by having lapsed
}

pub fn all() -> sql.Rows<Entry> {
  """
    select knowledge.*, least(knowledge.kept_days, section.lapse_days) as lapse_days
    from knowledge left join section on knowledge.subject = 'section' and section.code = knowledge.code
    """
}

pub fn Entry.period(self) -> Period {
  match @subject {
    :section => :section(@lapse_days else panic("only a section that's on record can be known"))
    :train_type => :train_type
  }
}

pub fn Entry.is_current(self, day: Day) -> Bool {
  knowledge.is_current(@period(), @last_used_on.day_number(), day)
}

// Has the knowledge that has lapsed under the section's period of `days` keep that period, or a
// shorter one that it has kept before. A longer one would otherwise bring it back unassessed.
pub fn keep_lapsed(edit tx: Tx, section: Str, days: LapseDays, today: Day) {
  date = Date.from_day_number(today)
  tx.execute("""
    insert into kept_period
    select driver, subject, code, {days}, {date} from knowledge
    where subject = 'section' and code = {section} and last_used_on + {days}::int < {date}
    on conflict (driver, subject, code, days) do update set lengthened_on = excluded.lengthened_on
    """)

  tx.execute("""
    update knowledge set kept_days = {days}, lengthened_on = {date}
    where subject = 'section' and code = {section} and last_used_on + {days}::int < {date}
      and (kept_days is null or kept_days >= {days})
    """)
}

// A late report can show that the knowledge hadn't lapsed after all when its period was made
// longer. It then keeps the shortest period that it did lapse under, if there is one.
pub fn catch_up(edit tx: Tx, entry: Entry) {
  if entry.lengthened_on is none { return }
  tx.execute("""
    update knowledge set (kept_days, lengthened_on) = (
      select kept.days, kept.lengthened_on from kept_period kept
      where (kept.driver, kept.subject, kept.code) = (knowledge.driver, knowledge.subject, knowledge.code)
        and knowledge.last_used_on + kept.days < kept.lengthened_on
      order by kept.days limit 1)
    where driver = {entry.driver} and subject = {entry.subject} and code = {entry.code}
      and last_used_on + kept_days >= lengthened_on
    """)
}
