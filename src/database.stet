// The tables, and the rules that the database keeps whichever route writes to them.
import server/db
import server/db_rules
import server/idempotency_sql

pub type Migrations {}

// At startup the server runs any of these that it hasn't run before. To change a table, add a step
// at the end, and never edit one that has run.
pub Migrations is db.Schema {
  steps = [
    db.app_id("f991a9d9f1c94dc3"),
    idempotency_sql.create_table,
    db.step("create_station", "create table station (code text primary key, name text not null)"),
    db.step(
      "create_account",
      """
        create table account (
          id bigserial primary key,
          name text not null,
          role text not null,
          token_hash bytea unique);
        insert into account (name, role) values ('admin', 'admin')
        """,
    ),
    db.step(
      "create_section",
      """
        create table section (
          code text primary key,
          from_station text not null references station,
          to_station text not null references station,
          check (from_station <> to_station))
        """,
    ),
    db.step(
      "create_train_type",
      "create table train_type (code text primary key, name text not null)",
    ),
    db.step(
      "create_driver",
      """
        create table driver (code text primary key, name text not null);
        create table knowledge (
          driver text not null references driver,
          subject text not null,
          code text not null,
          last_used_on date not null,
          primary key (driver, subject, code))
        """,
    ),
    db.step(
      "create_duty",
      """
        create table duty (
          id bigserial primary key,
          driver text not null references driver,
          station text not null references station,
          starts_at timestamptz not null,
          ends_at timestamptz not null,
          minutes int not null check (minutes >= 0),
          check (starts_at < ends_at));
        create index duty_by_driver on duty (driver, ends_at);
        create index duty_by_end on duty (ends_at)
        """,
    ),
    db_rules.on_insert(
      "one_duty_at_a_time",
      "duty",
      """
        not exists (
          select 1 from duty other
          where other.driver = new.driver and other.id <> new.id
            and other.ends_at > new.starts_at and other.starts_at < new.ends_at)
        """,
      message: "The driver has another duty at that time.",
    ),
    db.step(
      "create_travel_time",
      """
        create table travel_time (
          from_station text not null references station,
          to_station text not null references station,
          minutes int not null check (minutes >= 0),
          primary key (from_station, to_station))
        """,
    ),
    db.step(
      "create_diversion",
      """
        create table diversion (
          id bigserial primary key,
          train text not null,
          train_type text not null references train_type,
          status text not null,
          departs_at timestamptz not null,
          arrives_at timestamptz not null);
        create index diversion_by_train on diversion (train, arrives_at);
        create index diversion_by_status on diversion (status, id);
        create table run (
          diversion_id bigint not null references diversion,
          position int not null,
          section text not null references section,
          from_station text not null references station,
          to_station text not null references station,
          departs_at timestamptz not null,
          arrives_at timestamptz not null,
          starts_at_stop boolean not null,
          ends_at_stop boolean not null,
          primary key (diversion_id, position))
        """,
    ),
    db_rules.on_insert(
      "one_diversion_at_a_time",
      "diversion",
      """
        not exists (
          select 1 from diversion other
          where other.train = new.train and other.id <> new.id and other.status <> 'canceled'
            and other.arrives_at >= new.departs_at and other.departs_at <= new.arrives_at)
        """,
      message: "That train is already diverted at that time. Cancel that diversion first.",
    ),
    db.step(
      "create_trip",
      """
        create table trip (
          id bigserial primary key,
          duty_id bigint not null references duty,
          sets_off_at timestamptz not null,
          from_station text not null references station,
          departs_at timestamptz not null,
          to_station text not null references station,
          arrives_at timestamptz not null,
          back_at timestamptz not null,
          check (sets_off_at < back_at));
        create index trip_by_duty on trip (duty_id);
        create index trip_by_start on trip (sets_off_at);
        alter table run add trip_id bigint references trip, add reason text,
          add check (trip_id is null or reason is null);
        create index run_by_trip on run (trip_id)
        """,
    ),

    // The planner keeps the rest of these, so breaking one would be a bug.
    db_rules.always(
      "duty_minutes_suffice",
      "duty",
      """
        minutes * 60 >= (
          select coalesce(sum(extract(epoch from back_at - sets_off_at)), 0)
          from trip where trip.duty_id = duty.id)
        """,
    ),
    db_rules.always(
      "trips_are_within_duty",
      "duty",
      """
        not exists (
          select 1 from trip
          where trip.duty_id = duty.id
            and (trip.sets_off_at < duty.starts_at or trip.back_at > duty.ends_at))
        """,
    ),
    db_rules.always(
      "one_trip_at_a_time",
      "trip",
      """
        not exists (
          select 1 from trip other
          where other.duty_id = trip.duty_id and other.id <> trip.id
            and other.sets_off_at < trip.back_at and trip.sets_off_at < other.back_at)
        """,
    ),
    db_rules.always(
      "covered_has_every_driver",
      "diversion",
      """
        status not in ('covered', 'completed') or not exists (
          select 1 from run where run.diversion_id = diversion.id and run.trip_id is null)
        """,
    ),
  ]
}
