// The tables, and the rules that the database keeps about their rows.
import server/db
import server/db_rules
import server/idempotency_sql

pub type Migrations {}

// At startup the server runs any of these that it hasn't run before. To change a table, add a step
// at the end, and never edit one that has run.
pub Migrations is db.Schema {
  steps = [
    // Another app has another id, so neither starts on the other's database.
    db.app_id("0169bd3738cbed14"),
    idempotency_sql.create_table,
    db.step(
      "create_account",
      """
        create table account (
          id bigserial primary key,
          name text not null unique,
          roles text[] not null check (roles <@ array['engineer', 'reviewer', 'technician']),
          token_hash bytea unique)
        """,
    ),
    db.step(
      "create_corridor",
      """
        create table corridor (
          id bigserial primary key,
          name text not null unique,
          cycle numeric(5, 1) not null check (cycle > 0));
        create table intersection (
          id bigserial primary key,
          corridor_id bigint not null references corridor,
          name text not null,
          unique (corridor_id, name))
        """,
    ),
    db_rules.always(
      "corridor_quota",
      "corridor",
      "(select count(*) from intersection where corridor_id = corridor.id) <= 200",
      message: "A corridor can have at most 200 intersections.",
    ),
  ]
}
