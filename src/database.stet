// The tables.
import server/db
import server/idempotency_sql

pub type Migrations {}

// At startup the server runs any of these that it hasn't run before. To change a table, add a step
// at the end, and never edit one that has run.
pub Migrations is db.Schema {
  steps = [
    // Another app has another id, so neither starts on the other's database. Only change it if you
    // copy this project to begin a new app.
    db.app_id("5c41726807b3f6e9"),
    idempotency_sql.create_table,
    db.step(
      "create_account",
      """
        create table account (
          id bigserial primary key,
          name text not null,
          role text not null,
          token_hash bytea unique);
        insert into account (name, role) values ('admin', 'agency')
        """,
    ),
    db.step(
      "create_duty_limits",
      """
        create table duty_limits (
          is_current boolean primary key default true check (is_current),
          max_duty_days integer not null check (max_duty_days between 1 and 365),
          rest_days integer not null check (rest_days between 1 and 365))
        """,
    ),
    db.step(
      "create_firefighter",
      """
        create table firefighter (
          id bigserial primary key,
          name text not null,
          qualifications jsonb not null)
        """,
    ),
    db.step(
      "create_crew",
      """
        create table crew_type (
          id bigserial primary key,
          name text not null unique,
          min_size integer not null check (min_size >= 1),
          required jsonb not null);
        create table crew (
          id bigserial primary key,
          name text not null unique,
          crew_type_id bigint not null references crew_type,
          leader_id bigint not null references account)
        """,
    ),
    // The firefighter's id is compared as a range of one, which needs no extension.
    db.step(
      "create_membership",
      """
        create table membership (
          id bigserial primary key,
          crew_id bigint not null references crew,
          firefighter_id bigint not null references firefighter,
          first_day date not null,
          last_day date check (last_day >= first_day),
          days daterange not null generated always as (daterange(first_day, last_day, '[]')) stored,
          constraint one_crew_at_a_time exclude using gist (
            int8range(firefighter_id, firefighter_id, '[]') with &&, days with &&));
        create index membership_by_crew on membership (crew_id, id);
        create index membership_by_firefighter on membership (firefighter_id)
        """,
    ),
    db.step(
      "create_entry",
      """
        create table entry (
          id bigserial primary key,
          crew_id bigint not null references crew,
          firefighter_id bigint references firefighter,
          activity text not null check (activity in ('travel', 'assignment', 'rest')),
          incident text check (incident is not null or activity <> 'assignment'),
          first_day date not null,
          last_day date not null check (last_day >= first_day));
        create index entry_by_crew on entry (crew_id, last_day);
        create index entry_by_firefighter on entry (firefighter_id, last_day)
        """,
    ),
    db.step(
      "create_booking",
      """
        create table booking (
          id bigserial primary key,
          crew_id bigint not null references crew,
          incident text not null,
          first_day date not null,
          last_day date not null check (last_day >= first_day),
          days_out integer not null check (days_out >= 0),
          days_home integer not null check (days_home >= 0),
          constraint one_booking_at_a_time exclude using gist (
            int8range(crew_id, crew_id, '[]') with &&,
            daterange(first_day - days_out, last_day + days_home, '[]') with &&));
        create index booking_by_crew on booking (crew_id, id)
        """,
    ),
    db.step(
      "add_entry_booking",
      """
        alter table entry add column booking_id bigint references booking;
        create index entry_by_booking on entry (booking_id) where booking_id is not null
        """,
    ),
  ]
}
