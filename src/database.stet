// The tables.
import server/db
import server/db_rules
import server/idempotency_sql

pub type Migrations {}

// At startup the server runs any of these that it hasn't run before. To change a table, add a step
// at the end, and never edit one that has run.
pub Migrations is db.Schema {
  steps = [
    // Another app has another id, so neither starts on the other's database.
    db.app_id("537bff69b44b3761"),
    idempotency_sql.create_table,
    db.step(
      "create_team",
      "create table team (id bigserial primary key, name text not null unique)",
    ),
    db.step(
      "create_account",
      """
        create table account (
          id bigserial primary key,
          name text not null,
          role text not null check (role in ('salesperson', 'manager', 'director')),
          team_id bigint references team,
          token_hash bytea unique,
          constraint only_directors_have_no_team check ((role = 'director') = (team_id is null)),
          unique (team_id, id));
        insert into account (name, role) values ('admin', 'director')
        """,
    ),
    db.step(
      "create_deal",
      """
        create table deal (
          id bigserial primary key,
          team_id bigint not null,
          owner_id bigint not null,
          foreign key (team_id, owner_id) references account (team_id, id));
        create index deal_by_team on deal (team_id, id);
        create index deal_by_owner on deal (owner_id, id);
        create table deal_version (
          deal_id bigint not null references deal,
          version bigint not null check (version >= 1),
          effective_on date not null,
          recorded_at timestamptz not null default now(),
          changed_by bigint not null references account,
          name text not null,
          stage text not null check (
            stage in ('prospecting', 'qualified', 'proposal', 'negotiation', 'won', 'lost')),
          amount numeric(13, 2) not null check (amount between 0 and 10000000000),
          close_on date not null,
          constraint won_by_then check (stage <> 'won' or close_on <= effective_on),
          primary key (deal_id, version))
        """,
    ),
    db_rules.on_update("version_is_never_changed", "deal_version", "false"),
    db_rules.on_delete("version_is_never_deleted", "deal_version", "false"),
    db_rules.on_insert(
      "versions_are_in_order",
      "deal_version",
      """
        new.version = 1 or exists (
          select 1 from deal_version earlier
          where earlier.deal_id = new.deal_id and earlier.version = new.version - 1
            and earlier.effective_on <= new.effective_on)
        """,
    ),
    db.step(
      "create_manager_forecast",
      """
        create table manager_forecast (
          id bigserial primary key,
          team_id bigint not null,
          manager_id bigint not null,
          quarter text not null,
          submitted_on date not null,
          amount numeric(19, 2) not null check (amount >= 0),
          foreign key (team_id, manager_id) references account (team_id, id));
        create index forecast_by_quarter on manager_forecast (quarter, manager_id, id)
        """,
    ),
    db.step(
      "admin_has_no_stored_token",
      """
        update account set token_hash = null where id = 1;
        alter table account
          add constraint admin_has_no_stored_token check (id <> 1 or token_hash is null)
        """,
    ).ignorable(),

    // The saved versions are changed this once, to give them their deal's owner. An older build
    // would report every deal under the team that has it now.
    db_rules.drop("version_is_never_changed"),
    db.step(
      "add_version_owner",
      """
        alter table deal_version add column team_id bigint, add column owner_id bigint;
        update deal_version set team_id = deal.team_id, owner_id = deal.owner_id
          from deal where deal.id = deal_version.deal_id;
        alter table deal_version
          alter column team_id set not null,
          alter column owner_id set not null,
          add foreign key (team_id, owner_id) references account (team_id, id)
        """,
    ).block_rollback(),

    // With "false" again, a new database would reuse a statement from before the table changed.
    db_rules.on_update("saved_version_is_never_changed", "deal_version", "1 = 0"),

    // A deal's own row repeats its present owner, so that an index can find someone's deals.
    db_rules.always(
      "deal_has_its_last_versions_owner",
      "deal",
      """
        owner_id = (
          select owner_id from deal_version where deal_id = deal.id order by version desc limit 1)
        """,
    ),

    // It also lists the teams that it has left, whose reports about earlier days still need it.
    db.step(
      "add_former_teams",
      """
        alter table deal add column former_team_ids bigint[] not null default array[]::bigint[];
        create index deal_by_former_team on deal using gin (former_team_ids) with (fastupdate = off)
        """,
    ),
    db_rules.on_update(
      "deal_keeps_its_former_teams",
      "deal",
      "array_append(new.former_team_ids, new.team_id) @> array_append(old.former_team_ids, old.team_id)",
    ),
    db_rules.on_insert(
      "finished_deal_keeps_its_owner",
      "deal_version",
      """
        not exists (
          select 1 from deal_version earlier
          where earlier.deal_id = new.deal_id and earlier.version = new.version - 1
            and earlier.stage in ('won', 'lost') and earlier.owner_id <> new.owner_id)
        """,
    ),

    // It goes by each handover, since a manager may have moved a sale before this rule was added.
    db_rules.on_insert(
      "only_a_director_moves_a_sale",
      "deal_version",
      """
        not exists (
          select 1 from deal_version earlier
          where earlier.deal_id = new.deal_id and earlier.version = new.version - 1
            and earlier.owner_id <> new.owner_id)
        or not exists (
          select 1 from deal_version sale
          where sale.deal_id = new.deal_id and sale.version < new.version and sale.stage = 'won')
        or exists (select 1 from account where account.id = new.changed_by and role = 'director')
        """,
    ),
  ]
}
