// What's recorded of each driver's knowledge, with how long it lasts. It's read from here whether
// it's to be shown, renewed or booked on, so that those can't disagree.
import sql { Row }
import time { Date }
import ./knowledge { Day, LapseDays, Period, Subject }

pub data Entry is Row {
  driver: Text,
  subject: Subject,
  code: Text,
  last_used_on: Date,
  lapse_days: LapseDays?,  // of a section
}

pub fn all() -> sql.Rows<Entry> {
  """
    select knowledge.*, section.lapse_days
    from knowledge left join section on knowledge.subject = 'section' and section.code = knowledge.code
    """
}

pub fn Entry.period(self) -> Period {
  match @subject {
    :section => :section(@lapse_days else panic("only a section that's on record can be known"))
    :train_type => :train_type
  }
}

pub fn Entry.is_current(self, day: Day) -> Bool {
  knowledge.is_current(@period(), @last_used_on.day_number(), day)
}
