// The routes that describe the railway: its stations, track sections and types of train.
import error
import json { Json }
import sql { Row }
import server/db { Page, Tx }
import server/http { SignedIn, Staff }
import server/verbs { Verbs }
import ./knowledge { LapseDays }
import ./names { Code, Name }
import ./paging { Paging }
import ./refusals { invalid }

pub fn add_routes(edit router: http.Router<Text>) {
  router.read("GET /stations", list_stations)
  router.change("PUT /stations/:code", put_station)
  router.read("GET /sections", list_sections)
  router.change("PUT /sections/:code", put_section)
  router.read("GET /train-types", list_train_types)
  router.change("PUT /train-types/:code", put_train_type)
}

pub data Naming is Json { name: Name }
pub data Named is Json, Row { code: Text, name: Text }

// ## Stations

fn list_stations(_: SignedIn<Text>, paging: Paging) -> Page<Named> {
  stations: sql.Rows<Named> = "select code, name from station"
  db.page<Named>(stations, "code", paging.page())
}

fn put_station(_: Staff<Text>, edit tx: Tx, code: Code, given: Naming) {
  tx.execute("""
    insert into station (code, name) values ({code}, {given.name})
    on conflict (code) do update set name = excluded.name
    """)
}

pub fn has_station(edit tx: Tx, code: Str) -> Bool {
  tx.one<Text>("select code from station where code = {code}") is not none
}

// ## Sections

// The track between two stations, in either direction. Two lines between the same stations are
// different sections.
pub data Section is Json, Row {
  code: Text,
  from_station: Text,
  to_station: Text,
  lapse_days: LapseDays,
}

pub fn Section.joins(self, one: Str, other: Str) -> Bool {
  (@from_station == one and @to_station == other) or (@from_station == other and @to_station == one)
}

fn list_sections(_: SignedIn<Text>, paging: Paging) -> Page<Section> {
  sections: sql.Rows<Section> = "select * from section"
  db.page<Section>(sections, "code", paging.page())
}

data Ends is Json { from_station: Code, to_station: Code }

// A section can't be moved, or its drivers would seem to know track that they've never seen.
fn put_section(_: Staff<Text>, edit tx: Tx, code: Code, ends: Ends) {
  for (field, station) in [("from_station", ends.from_station), ("to_station", ends.to_station)] {
    if not has_station(edit tx, station) {
      fail invalid(field, "isn't a station", "unknown_station")
    }
  }

  if ends.from_station == ends.to_station {
    fail invalid("to_station", "must be another station", "same_station")
  }

  if find_sections(edit tx, [code]).get(code) is some(section) {
    if section.joins(ends.from_station, ends.to_station) { return }
    fail error.conflict("That section joins other stations.", code: "section_differs")
  }

  tx.execute("insert into section values ({code}, {ends.from_station}, {ends.to_station})")
}

// Returns those of the sections that exist, by code.
pub fn find_sections(edit tx: Tx, codes: [Text]) -> Map<Text, Section> {
  sections = tx.all<Section>("select * from section where code = any({codes})")
  Map.of(sections, section => (section.code, section))
}

// ## Train types

fn list_train_types(_: SignedIn<Text>, paging: Paging) -> Page<Named> {
  train_types: sql.Rows<Named> = "select code, name from train_type"
  db.page<Named>(train_types, "code", paging.page())
}

fn put_train_type(_: Staff<Text>, edit tx: Tx, code: Code, given: Naming) {
  tx.execute("""
    insert into train_type (code, name) values ({code}, {given.name})
    on conflict (code) do update set name = excluded.name
    """)
}

pub fn has_train_type(edit tx: Tx, code: Str) -> Bool {
  tx.one<Text>("select code from train_type where code = {code}") is not none
}
