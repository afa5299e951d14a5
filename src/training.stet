// The routes by which training staff record drivers, what they know, and how long that lasts.
import error
import json { Json }
import sql
import time { Date }
import server/db { Page, Tx }
import server/http { SignedIn }
import server/row_ids
import server/verbs { Verbs }
import ./access { Trainer }
import ./calendar { RecentDate }
import ./entries { Entry }
import ./knowledge { LapseDays, Subject }
import ./names { Code }
import ./network { Named, Naming }
import ./paging { Paging }
import ./refusals { invalid }
import ./releases { Released }
import ./usage

pub fn add_routes(edit router: http.Router<Text>) {
  router.read("GET /drivers", list_drivers)
  router.change("PUT /drivers/:driver", put_driver)
  router.query("GET /drivers/:driver/knowledge", list_knowledge)
  router.change("PUT /drivers/:driver/knowledge/:subject/:code", assess)
  router.change("DELETE /drivers/:driver/knowledge/:subject/:code", withdraw)
  router.change("POST /drivers/:driver/uses", record_drive)
  router.change("PUT /sections/:code/lapse", set_period)
}

fn list_drivers(_: SignedIn<Text>, paging: Paging) -> Page<Named> {
  drivers: sql.Rows<Named> = "select code, name from driver"
  db.page<Named>(drivers, "code", paging.page())
}

fn put_driver(_: Trainer, edit tx: Tx, driver: Code, given: Naming) {
  tx.execute("""
    insert into driver (code, name) values ({driver}, {given.name})
    on conflict (code) do update set name = excluded.name
    """)
}

pub fn has_driver(edit tx: Tx, code: Str) -> Bool {
  tx.one<Text>("select code from driver where code = {code}") is not none
}

data EntryView is Json {
  subject: Subject,
  code: Text,
  last_used_on: Date,
  current_until: Date,
  is_current: Bool,
}

fn view_of(entry: Entry, today: knowledge.Day) -> EntryView {
  EntryView {
    subject: entry.subject,
    code: entry.code,
    last_used_on: entry.last_used_on,
    current_until: entry.last_used_on.plus_days(entry.period().days())
      else panic("a use is in the past"),
    is_current: entry.is_current(today),
  }
}

fn list_knowledge(_: SignedIn<Text>, edit tx: Tx, driver: Code, paging: Paging) -> Page<EntryView> {
  if not has_driver(edit tx, driver) { fail error.not_found() }
  known = entries.all().where("driver = {driver}")
  today = calendar.today()
  page = tx.page<Entry>(known, "subject, code", paging.page())
  Page { items: page.items.map(entry => view_of(entry, today)), next: page.next }
}

data Assessment is Json { assessed_on: RecentDate }

// This never shortens what a driver knows, so it can't undermine a plan.
fn assess(_: Trainer, edit tx: Tx, driver: Code, subject: Subject, code: Code, given: Assessment) {
  exists = match subject {
    :section => network.find_sections(edit tx, [code]).has(code)
    :train_type => network.has_train_type(edit tx, code)
  }

  if not exists or not has_driver(edit tx, driver) { fail error.not_found() }
  refuse_future("assessed_on", given.assessed_on)
  tx.execute("""
    with assessed as (
      insert into knowledge values ({driver}, {subject}, {code}, {given.assessed_on})
      on conflict (driver, subject, code)
      do update set last_used_on = excluded.last_used_on, kept_days = null, lengthened_on = null
      where excluded.last_used_on > knowledge.last_used_on
      returning driver, subject, code)
    delete from kept_period where (driver, subject, code) in (select * from assessed)
    """)
}

// A mistyped year would otherwise keep a driver current for decades.
fn refuse_future(field: Str, date: Date) {
  if date.day_number() > calendar.today() { fail invalid(field, "is in the future", "future_date") }
}

fn withdraw(_: Trainer, edit tx: Tx, driver: Code, subject: Subject, code: Code) -> Released {
  tx.must_change(
    "delete from knowledge where driver = {driver} and subject = {subject} and code = {code}"
  )
  releases.for_withdrawn_knowledge(edit tx, driver, subject, code)
}

type Sections = List<Code> where it.size <= 500, "can have at most 500 sections"
data Drive is Json { day: RecentDate, train_type: Code, sections: Sections }

// Records a day of ordinary driving. If any of it wasn't current, none of it is saved, so that the
// trainer learns of it.
fn record_drive(_: Trainer, edit tx: Tx, driver: Code, drive: Drive) {
  if not has_driver(edit tx, driver) { fail error.not_found() }
  refuse_future("day", drive.day)
  day = drive.day.day_number()

  if not usage.record(edit tx, driver, :train_type, drive.train_type, day) {
    fail not_current("train_type")
  }

  for at, section in drive.sections {
    if not usage.record(edit tx, driver, :section, section, day) {
      fail not_current("sections[{at}]")
    }
  }
}

fn not_current(field: Str) -> error.Error {
  refusal = error.conflict("wasn't current that day, so it needs an assessment", "not_current")
  error.with_field(refusal, field)
}

data NewPeriod is Json { days: LapseDays }

data PeriodView is Json { code: Text, lapse_days: LapseDays, uncovered_diversions: List<Int> }
PeriodView is row_ids.Searchable { skip code }  // A section is never deleted.

fn set_period(_: Trainer, edit tx: Tx, code: Code, new: NewPeriod) -> PeriodView {
  section = error.found(network.find_sections(edit tx, [code]).get(code))
  if new.days > section.lapse_days {
    entries.keep_lapsed(edit tx, code, section.lapse_days, calendar.today())
  }

  tx.must_change("update section set lapse_days = {new.days} where code = {code}")
  uncovered_diversions: List<Int> = if new.days < section.lapse_days {
    releases.for_shorter_period(edit tx, code).uncovered_diversions
  } else {
    []
  }

  PeriodView { code, lapse_days: new.days, uncovered_diversions }
}
