// The tables, and the rules that the database keeps whichever route writes to them.
import server/db
import server/db_rules
import server/idempotency_sql

pub type Migrations {}

// Nobody who has yet to set off is allowed less than this way now takes. It's part of two
// migrations, so never edit it.
const waiting_drivers_have_time: Literal = """
  not exists (
    select 1 from duty
      join trip on trip.duty_id = duty.id
      left join travel_time way
        on way.from_station = old.from_station and way.to_station = old.to_station
    where duty.station = old.from_station
      and trip.sets_off_at > clock_timestamp() + interval '1 minute'
      and (
        (trip.from_station = old.to_station and (way.minutes is null
          or trip.departs_at - trip.sets_off_at < interval '1 minute' * (5 + way.minutes)))
        or (trip.to_station = old.to_station and (way.minutes is null
          or trip.back_at - trip.arrives_at < interval '1 minute' * way.minutes))))
  """

// Nobody who is still to get back by this way is allowed less than it now takes, unless that's all
// the time or the minutes that their duty has. It's part of two migrations, so never edit it.
const returning_drivers_have_time: Literal = """
  not exists (
    select 1 from duty
      join trip on trip.duty_id = duty.id
      left join travel_time way
        on way.from_station = old.from_station and way.to_station = old.to_station
    where duty.station = old.from_station
      and coalesce(trip.furthest_station, trip.to_station) = old.to_station
      and trip.back_at > clock_timestamp() + interval '1 minute'
      and (way.minutes is null or trip.back_at - coalesce(trip.furthest_at, trip.arrives_at)
        < interval '1 minute' * way.minutes)
      and trip.back_at < duty.ends_at
      and duty.minutes * 60 > (
        select sum(extract(epoch from other.back_at - other.sets_off_at))
        from trip other where other.duty_id = duty.id))
  """

// Nobody who is on this way to their train keeps a leg that it now takes too long for. It's part of
// two migrations, so never edit it.
const outbound_drivers_have_time: Literal = """
  not exists (
    select 1 from duty
      join trip on trip.duty_id = duty.id
      join run on run.trip_id = trip.id
      left join travel_time way
        on way.from_station = old.from_station and way.to_station = old.to_station
    where duty.station = old.from_station and duty.ends_at > now()
      and trip.from_station = old.to_station and trip.sets_off_at < clock_timestamp()
      and clock_timestamp() + interval '1 minute' < least(trip.departs_at, coalesce(
        trip.sets_off_at + interval '1 minute' * trip.minutes_there, trip.departs_at - interval '5 minutes'))
      and (way.minutes is null
        or trip.departs_at - trip.sets_off_at < interval '1 minute' * (5 + way.minutes)))
  """

// At startup the server runs any of these that it hasn't run before. To change a table, add a step
// at the end, and never edit one that has run.
pub Migrations is db.Schema {
  steps = [
    db.app_id("f991a9d9f1c94dc3"),
    idempotency_sql.create_table,
    db.step("create_station", "create table station (code text primary key, name text not null)"),
    db.step(
      "create_account",
      """
        create table account (
          id bigserial primary key,
          name text not null,
          role text not null,
          token_hash bytea unique);
        insert into account (name, role) values ('admin', 'admin')
        """,
    ),
    db.step(
      "create_section",
      """
        create table section (
          code text primary key,
          from_station text not null references station,
          to_station text not null references station,
          check (from_station <> to_station))
        """,
    ),
    db.step(
      "create_train_type",
      "create table train_type (code text primary key, name text not null)",
    ),
    db.step(
      "create_driver",
      """
        create table driver (code text primary key, name text not null);
        create table knowledge (
          driver text not null references driver,
          subject text not null,
          code text not null,
          last_used_on date not null,
          primary key (driver, subject, code))
        """,
    ),
    db.step(
      "create_duty",
      """
        create table duty (
          id bigserial primary key,
          driver text not null references driver,
          station text not null references station,
          starts_at timestamptz not null,
          ends_at timestamptz not null,
          minutes int not null check (minutes >= 0),
          check (starts_at < ends_at));
        create index duty_by_driver on duty (driver, ends_at);
        create index duty_by_end on duty (ends_at)
        """,
    ),
    db_rules.on_insert(
      "one_duty_at_a_time",
      "duty",
      """
        not exists (
          select 1 from duty other
          where other.driver = new.driver and other.id <> new.id
            and other.ends_at > new.starts_at and other.starts_at < new.ends_at)
        """,
      message: "The driver has another duty at that time.",
    ),
    db.step(
      "create_travel_time",
      """
        create table travel_time (
          from_station text not null references station,
          to_station text not null references station,
          minutes int not null check (minutes >= 0),
          primary key (from_station, to_station))
        """,
    ),
    db.step(
      "create_diversion",
      """
        create table diversion (
          id bigserial primary key,
          train text not null,
          train_type text not null references train_type,
          status text not null,
          departs_at timestamptz not null,
          arrives_at timestamptz not null);
        create index diversion_by_train on diversion (train, arrives_at);
        create index diversion_by_status on diversion (status, id);
        create table run (
          diversion_id bigint not null references diversion,
          position int not null,
          section text not null references section,
          from_station text not null references station,
          to_station text not null references station,
          departs_at timestamptz not null,
          arrives_at timestamptz not null,
          starts_at_stop boolean not null,
          ends_at_stop boolean not null,
          primary key (diversion_id, position))
        """,
    ),
    db_rules.on_insert(
      "one_diversion_at_a_time",
      "diversion",
      """
        not exists (
          select 1 from diversion other
          where other.train = new.train and other.id <> new.id and other.status <> 'canceled'
            and other.arrives_at >= new.departs_at and other.departs_at <= new.arrives_at)
        """,
      message: "That train is already diverted at that time. Cancel that diversion first.",
    ),

    // trips.stet says what each of this table's columns means today, and when it's null.
    db.step(
      "create_trip",
      """
        create table trip (
          id bigserial primary key,
          duty_id bigint not null references duty,
          sets_off_at timestamptz not null,
          from_station text not null references station,
          departs_at timestamptz not null,
          to_station text not null references station,
          arrives_at timestamptz not null,
          back_at timestamptz not null,
          check (sets_off_at < back_at));
        create index trip_by_duty on trip (duty_id);
        create index trip_by_start on trip (sets_off_at);
        alter table run add trip_id bigint references trip, add reason text,
          add check (trip_id is null or reason is null);
        create index run_by_trip on run (trip_id)
        """,
    ),

    // The planner keeps the rest of these, so breaking one would be a bug.
    db_rules.always(
      "duty_minutes_suffice",
      "duty",
      """
        minutes * 60 >= (
          select coalesce(sum(extract(epoch from back_at - sets_off_at)), 0)
          from trip where trip.duty_id = duty.id)
        """,
    ),
    db_rules.always(
      "trips_are_within_duty",
      "duty",
      """
        not exists (
          select 1 from trip
          where trip.duty_id = duty.id
            and (trip.sets_off_at < duty.starts_at or trip.back_at > duty.ends_at))
        """,
    ),
    db_rules.always(
      "one_trip_at_a_time",
      "trip",
      """
        not exists (
          select 1 from trip other
          where other.duty_id = trip.duty_id and other.id <> trip.id
            and other.sets_off_at < trip.back_at and trip.sets_off_at < other.back_at)
        """,
    ),
    db_rules.always(
      "covered_has_every_driver",
      "diversion",
      """
        status not in ('covered', 'completed') or not exists (
          select 1 from run where run.diversion_id = diversion.id and run.trip_id is null)
        """,
    ),

    // A leg is one unbroken stretch of one train, from stop to stop, and is over before its trip.
    db_rules.always(
      "legs_go_from_stop_to_stop",
      "trip",
      """
        (select count(*) = 0 or (
            min(run.diversion_id) = max(run.diversion_id)
            and count(*) = max(run.position) - min(run.position) + 1
            and max(run.arrives_at) <= trip.back_at
            and (array_agg(
              run.starts_at_stop
                and run.from_station = trip.from_station and run.departs_at = trip.departs_at
              order by run.position))[1]
            and (array_agg(
              run.ends_at_stop
                and run.to_station = trip.to_station and run.arrives_at = trip.arrives_at
              order by run.position desc))[1])
          from run where run.trip_id = trip.id)
        """,
    ),

    // Each rule that reads the clock allows a minute, since the server goes by its own.
    db_rules.on_insert(
      "driver_can_get_there_and_back",
      "trip",
      """
        new.sets_off_at > now() - interval '1 minute' and exists (
          select 1 from duty
            left join travel_time there
              on there.from_station = duty.station and there.to_station = new.from_station
            left join travel_time back
              on back.from_station = duty.station and back.to_station = new.to_station
          where duty.id = new.duty_id
            and new.departs_at - new.sets_off_at >= interval '1 minute'
              * (5 + case when duty.station = new.from_station then 0 else there.minutes end)
            and new.back_at - new.arrives_at >= interval '1 minute'
              * case when duty.station = new.to_station then 0 else back.minutes end)
        """,
    ),
    db_rules.on_update("longer_way_releases_legs", "travel_time", waiting_drivers_have_time),
    db_rules.on_delete("removed_way_releases_legs", "travel_time", waiting_drivers_have_time),

    // The way there can't be changed once it's checked. The way back can, since ending a duty cuts
    // it short.
    db_rules.on_update(
      "trip_keeps_its_way_there",
      "trip",
      """
        new.duty_id = old.duty_id and new.from_station = old.from_station
          and new.departs_at - new.sets_off_at >= old.departs_at - old.sets_off_at
        """,
    ),
    db_rules.on_update(
      "duty_keeps_its_place",
      "duty",
      """
        new.driver = old.driver and new.station = old.station and not exists (
          select 1 from duty other
          where other.driver = new.driver and other.id <> new.id
            and other.ends_at > new.starts_at and other.starts_at < new.ends_at)
        """,
    ),

    // The railway's day on which the run arrives, as of when it was last booked. The database
    // doesn't know the time zone, so with no day it takes the earliest that it could be.
    db.step("add_run_arrives_on", "alter table run add arrives_on date"),
    db_rules.on_insert("run_begins_with_no_driver", "run", "new.trip_id is null"),
    db_rules.on_update(
      "driver_knows_section_and_train",
      "run",
      """
        (new.trip_id, new.section) is not distinct from (old.trip_id, old.section) or not exists (
          select 1 from trip
            join duty on duty.id = trip.duty_id
            join diversion on diversion.id = new.diversion_id
          where trip.id = new.trip_id and 2 > (
            select count(*) from knowledge
            where knowledge.driver = duty.driver
              and (knowledge.subject, knowledge.code)
                in (('section', new.section), ('train_type', diversion.train_type))
              and knowledge.last_used_on + case knowledge.subject when 'section' then 180 else 365 end
                >= greatest(new.arrives_on, (new.arrives_at at time zone 'UTC')::date - 1)))
        """,
    ),
    db_rules.on_update("train_type_is_final", "diversion", "new.train_type = old.train_type"),
    db_rules.on_update(
      "last_use_never_goes_back",
      "knowledge",
      """
        (new.driver, new.subject, new.code) = (old.driver, old.subject, old.code)
          and new.last_used_on >= old.last_used_on
        """,
    ),
    db_rules.on_delete(
      "withdrawal_releases_unfinished_runs",
      "knowledge",
      """
        not exists (
          select 1 from duty
            join trip on trip.duty_id = duty.id
            join run on run.trip_id = trip.id
            join diversion on diversion.id = run.diversion_id
          where duty.driver = old.driver and duty.ends_at > clock_timestamp()
            and run.arrives_at > clock_timestamp() + interval '1 minute'
            and (old.subject, old.code)
              in (('section', run.section), ('train_type', diversion.train_type)))
        """,
    ),
    db_rules.on_update(
      "finished_run_keeps_its_driver",
      "run",
      """
        old.trip_id is null or new.trip_id is not distinct from old.trip_id or not exists (
          select 1 from run later join diversion on diversion.id = later.diversion_id
          where later.diversion_id = new.diversion_id and diversion.status <> 'canceled'
            and later.position >= new.position and later.ends_at_stop
            and later.arrives_at <= now() - interval '1 minute')
        """,
    ),

    // Where and when the driver starts back.
    db.step(
      "add_trip_furthest_stop",
      "alter table trip add furthest_station text references station, add furthest_at timestamptz",
    ),
    db_rules.on_update("longer_way_back_counts", "travel_time", returning_drivers_have_time),
    db_rules.on_delete("removed_way_back_counts", "travel_time", returning_drivers_have_time),

    // Whether a controller ended the duty, as against its running out.
    db.step("add_duty_was_ended", "alter table duty add was_ended boolean not null default false"),

    // So that a leg that has shrunk to nothing can grow back.
    db.step(
      "add_trip_diversion",
      """
        alter table trip add diversion_id bigint references diversion;
        create index trip_by_diversion on trip (diversion_id);
        update trip set diversion_id = (select min(diversion_id) from run where trip_id = trip.id)
        where back_at > now()
        """,
    ),
    db_rules.on_update(
      "driver_takes_over_before_train_leaves",
      "run",
      """
        new.trip_id is null or new.trip_id is not distinct from old.trip_id
          or now() - interval '1 minute' < (
            select max(stop.departs_at) from run stop
            where stop.diversion_id = new.diversion_id and stop.position <= new.position
              and stop.starts_at_stop)
        """,
    ),

    // A leg only goes beyond its furthest stop if its driver is still with the train, and has time
    // to get back from the new one.
    db_rules.on_update(
      "longer_leg_has_a_way_back",
      "trip",
      """
        new.arrives_at <= coalesce(old.furthest_at, old.arrives_at) or exists (
          select 1 from duty
            left join travel_time back
              on back.from_station = duty.station and back.to_station = new.to_station
          where duty.id = new.duty_id and not duty.was_ended
            and coalesce(old.furthest_at, old.arrives_at) > now() - interval '1 minute'
            and coalesce(new.furthest_station, new.to_station) = new.to_station
            and coalesce(new.furthest_at, new.arrives_at) = new.arrives_at
            and new.back_at - new.arrives_at >= interval '1 minute'
              * case when duty.station = new.to_station then 0 else back.minutes end)
        """,
    ),
    db_rules.on_update(
      "retimed_diversion_overlaps_no_other",
      "diversion",
      """
        (new.departs_at, new.arrives_at) = (old.departs_at, old.arrives_at) or not exists (
          select 1 from diversion other
          where other.train = new.train and other.id <> new.id and other.status <> 'canceled'
            and other.arrives_at >= new.departs_at and other.departs_at <= new.arrives_at)
        """,
      message: "That train has another diversion at that time. Retime or cancel that one first.",
    ),
    db_rules.on_update(
      "retimed_run_is_known_on_its_day",
      "run",
      """
        new.arrives_at = old.arrives_at or not exists (
          select 1 from run saved
            join trip on trip.id = saved.trip_id
            join duty on duty.id = trip.duty_id
            join diversion on diversion.id = saved.diversion_id
          where saved.diversion_id = new.diversion_id and saved.position = new.position and 2 > (
            select count(*) from knowledge
            where knowledge.driver = duty.driver
              and (knowledge.subject, knowledge.code)
                in (('section', saved.section), ('train_type', diversion.train_type))
              and knowledge.last_used_on + case knowledge.subject when 'section' then 180 else 365 end
                >= greatest(saved.arrives_on, (saved.arrives_at at time zone 'UTC')::date - 1)))
        """,
    ),

    // How long the trip allows for the way there.
    db.step("add_trip_minutes_there", "alter table trip add minutes_there int"),

    // A train that makes up time can take back the driver's wait, but not their way there.
    db_rules.drop("trip_keeps_its_way_there"),
    db_rules.on_update(
      "trip_keeps_its_way_there_if_retimed",
      "trip",
      """
        new.duty_id = old.duty_id and new.from_station = old.from_station
          and case when new.minutes_there is null
            then new.departs_at - new.sets_off_at >= old.departs_at - old.sets_off_at
            else new.departs_at - new.sets_off_at >= interval '1 minute' * (5 + new.minutes_there)
              and new.minutes_there >= least(
                coalesce(old.minutes_there, extract(epoch from old.departs_at - old.sets_off_at) / 60 - 5),
                (select there.minutes from duty join travel_time there on there.from_station = duty.station
                  where duty.id = new.duty_id and there.to_station = new.from_station))
            end
        """,
    ),

    // When a furthest stop or its time changes, the way back from it is counted, unless the trip
    // takes all the time or the minutes that its duty has.
    db_rules.on_update(
      "new_furthest_stop_has_a_way_back",
      "trip",
      """
        new.furthest_at is null
          or (new.furthest_station, new.furthest_at) = (
            coalesce(old.furthest_station, old.to_station), coalesce(old.furthest_at, old.arrives_at))
          or not exists (
            select 1 from trip saved
              join duty on duty.id = saved.duty_id
              left join travel_time back
                on back.from_station = duty.station and back.to_station = saved.furthest_station
            where saved.id = new.id
              and (saved.back_at - saved.furthest_at >= interval '1 minute'
                * case when duty.station = saved.furthest_station then 0 else back.minutes end)
                is not true
              and saved.back_at < duty.ends_at
              and duty.minutes * 60 > (
                select sum(extract(epoch from other.back_at - other.sets_off_at))
                from trip other where other.duty_id = duty.id))
        """,
    ),
    db.step(
      "add_section_lapse_days",
      "alter table section add lapse_days int not null default 180 check (lapse_days between 30 and 730)",
    ),

    // Knowledge that has lapsed when its section's period is made longer keeps the period that it
    // had, and notes that day. Both are null for any other.
    db.step(
      "add_knowledge_kept_days",
      """
        alter table knowledge add kept_days int check (kept_days between 30 and 730),
          add lengthened_on date, add check ((kept_days is null) = (lengthened_on is null))
        """,
    ),

    // These two take the place of rules that gave every section 180 days.
    db_rules.on_update(
      "driver_knows_section_and_train_by_period",
      "run",
      """
        (new.trip_id, new.section) is not distinct from (old.trip_id, old.section) or not exists (
          select 1 from trip
            join duty on duty.id = trip.duty_id
            join diversion on diversion.id = new.diversion_id
            join section on section.code = new.section
          where trip.id = new.trip_id and 2 > (
            select count(*) from knowledge
            where knowledge.driver = duty.driver
              and (knowledge.subject, knowledge.code)
                in (('section', new.section), ('train_type', diversion.train_type))
              and knowledge.last_used_on + case knowledge.subject
                  when 'section' then least(knowledge.kept_days, section.lapse_days) else 365 end
                >= greatest(new.arrives_on, (new.arrives_at at time zone 'UTC')::date - 1)))
        """,
    ),
    db_rules.on_update(
      "retimed_run_is_known_by_period",
      "run",
      """
        new.arrives_at = old.arrives_at or not exists (
          select 1 from run saved
            join trip on trip.id = saved.trip_id
            join duty on duty.id = trip.duty_id
            join diversion on diversion.id = saved.diversion_id
            join section on section.code = saved.section
          where saved.diversion_id = new.diversion_id and saved.position = new.position and 2 > (
            select count(*) from knowledge
            where knowledge.driver = duty.driver
              and (knowledge.subject, knowledge.code)
                in (('section', saved.section), ('train_type', diversion.train_type))
              and knowledge.last_used_on + case knowledge.subject
                  when 'section' then least(knowledge.kept_days, section.lapse_days) else 365 end
                >= greatest(saved.arrives_on, (saved.arrives_at at time zone 'UTC')::date - 1)))
        """,
    ),
    db_rules.drop("driver_knows_section_and_train"),
    db_rules.drop("retimed_run_is_known_on_its_day"),

    // The database doesn't know the time zone, so these two take the earliest day that it could be.
    db_rules.on_update(
      "longer_period_revives_nothing",
      "section",
      """
        new.lapse_days <= old.lapse_days or not exists (
          select 1 from knowledge
          where knowledge.subject = 'section' and knowledge.code = new.code
            and least(knowledge.kept_days, new.lapse_days) > old.lapse_days
            and knowledge.last_used_on + old.lapse_days < (now() at time zone 'UTC')::date - 1)
        """,
    ),
    db_rules.on_update(
      "shorter_period_releases_unfinished_runs",
      "section",
      """
        new.lapse_days >= old.lapse_days or not exists (
          select 1 from duty
            join trip on trip.duty_id = duty.id
            join run on run.trip_id = trip.id
            join knowledge on knowledge.driver = duty.driver
          where run.section = new.code and knowledge.subject = 'section' and knowledge.code = new.code
            and duty.ends_at > clock_timestamp()
            and run.arrives_at > clock_timestamp() + interval '1 minute'
            and knowledge.last_used_on + new.lapse_days < (run.arrives_at at time zone 'UTC')::date - 1)
        """,
    ),

    // Until when the driver of a trip that overruns its duty is out.
    db.step(
      "add_trip_out_until",
      """
        alter table trip add out_until timestamptz;
        create index trip_by_out_until on trip (out_until) where out_until is not null;
        update trip set out_until = overrun.due
        from (
          select trip.id, coalesce(trip.furthest_at, trip.arrives_at)
            + interval '1 minute' * coalesce(back.minutes, 0) as due
          from trip
            join duty on duty.id = trip.duty_id
            left join travel_time back on back.from_station = duty.station
              and back.to_station = coalesce(trip.furthest_station, trip.to_station)
          where not duty.was_ended and (trip.back_at = duty.ends_at or duty.minutes * 60 = (
            select sum(extract(epoch from other.back_at - other.sets_off_at))
            from trip other where other.duty_id = duty.id and other.sets_off_at <= trip.sets_off_at))
        ) overrun
        where overrun.id = trip.id and overrun.due > greatest(trip.back_at, now())
        """,
    ),
    db_rules.on_insert(
      "driver_is_back_from_overrun_duty",
      "trip",
      """
        not exists (
          select 1 from duty later
            join duty on duty.driver = later.driver and duty.ends_at < later.ends_at
            join trip on trip.duty_id = duty.id
            left join travel_time back on back.from_station = duty.station
              and back.to_station = coalesce(trip.furthest_station, trip.to_station)
          where later.id = new.duty_id and not duty.was_ended and trip.out_until > new.sets_off_at
            and coalesce(trip.furthest_at, trip.arrives_at)
              + interval '1 minute' * coalesce(back.minutes, 0) > new.sets_off_at)
        """,
    ),
    db_rules.on_update(
      "overrun_releases_later_duties_legs",
      "trip",
      """
        new.out_until is null or (new.out_until <= old.out_until) is true or not exists (
          select 1 from duty
            join duty later on later.driver = duty.driver and later.ends_at > duty.ends_at
            join trip on trip.duty_id = later.id
          where duty.id = new.duty_id and not duty.was_ended and trip.sets_off_at < new.out_until
            and trip.sets_off_at > clock_timestamp() + interval '1 minute')
        """,
    ),

    // What a trip allows for the way there never shrinks. A train can leave sooner than that if the
    // recorded time is less, and a trip that's turned back has no train to be in time for.
    db_rules.on_update(
      "trip_keeps_its_way_there_in_full",
      "trip",
      """
        new.duty_id = old.duty_id and new.from_station = old.from_station and (
          select way.allowed >= way.was and (
            (new.diversion_id is null and new.furthest_station = new.from_station) is true
            or (way.allowed = way.was
              and new.departs_at - new.sets_off_at = old.departs_at - old.sets_off_at)
            or new.departs_at - new.sets_off_at >= interval '1 minute' * (5 + least(way.allowed, (
              select there.minutes from duty join travel_time there on there.from_station = duty.station
              where duty.id = new.duty_id and there.to_station = new.from_station
                and way.allowed = way.was))))
          from (select
            coalesce(old.minutes_there, extract(epoch from old.departs_at - old.sets_off_at) / 60 - 5) as was,
            coalesce(new.minutes_there, extract(epoch from new.departs_at - new.sets_off_at) / 60 - 5) as allowed
          ) way)
        """,
    ),
    db_rules.drop("trip_keeps_its_way_there_if_retimed"),
    db_rules.on_update("longer_way_there_counts", "travel_time", outbound_drivers_have_time),
    db_rules.on_delete("removed_way_there_counts", "travel_time", outbound_drivers_have_time),

    // For a run that begins at a stop, the trip that had it when the train left, if that has since
    // lost it. It's null again if the train turns out not to have left.
    db.step("add_run_left_with", "alter table run add left_with bigint"),
    db_rules.on_update(
      "train_left_with_its_driver",
      "run",
      """
        new.left_with is null or (new.departs_at <= old.departs_at and (
          new.left_with is not distinct from old.left_with
          or (new.left_with is not distinct from old.trip_id
            and new.departs_at < clock_timestamp() + interval '1 minute')))
        """,
    ),
    db_rules.on_update(
      "only_its_driver_between_stops",
      "run",
      """
        new.trip_id is null or new.trip_id is not distinct from old.trip_id or (
          select stop.departs_at > now() - interval '1 minute' or (
            stop.left_with is not distinct from new.trip_id and now() - interval '1 minute' < (
              select min(ahead.arrives_at) from run ahead
              where ahead.diversion_id = new.diversion_id and ahead.position >= new.position
                and ahead.ends_at_stop))
          from run stop
          where stop.diversion_id = new.diversion_id and stop.position <= new.position
            and stop.starts_at_stop
          order by stop.position desc limit 1)
        """,
    ),
    db_rules.drop("driver_takes_over_before_train_leaves"),

    // Each period under which the knowledge had lapsed when it was made longer, and the last day
    // that happened. `knowledge` has the shortest that it's still lapsed under, with its day.
    db.step(
      "create_kept_period",
      """
        create table kept_period (
          driver text not null,
          subject text not null,
          code text not null,
          days int not null,
          lengthened_on date not null,
          primary key (driver, subject, code, days),
          foreign key (driver, subject, code) references knowledge on delete cascade)
        """,
    ),
  ]
}
