// The tables.
import server/db
import server/idempotency_sql

pub type Migrations {}

// At startup the server runs any of these that it hasn't run before. To change a table, add a step
// at the end, and never edit one that has run.
pub Migrations is db.Schema {
  steps = [
    // Another app has another id, so neither starts on the other's database.
    db.app_id("537bff69b44b3761"),
    idempotency_sql.create_table,
    db.step(
      "create_team",
      "create table team (id bigserial primary key, name text not null unique)",
    ),
    db.step(
      "create_account",
      """
        create table account (
          id bigserial primary key,
          name text not null,
          role text not null check (role in ('salesperson', 'manager', 'director')),
          team_id bigint references team,
          token_hash bytea unique,
          constraint only_directors_have_no_team check ((role = 'director') = (team_id is null)),
          unique (team_id, id));
        insert into account (name, role) values ('admin', 'director')
        """,
    ),
  ]
}
