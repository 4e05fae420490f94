// The tables, and the rules that the database keeps for every route.
import server/db
import server/db_rules
import server/idempotency_sql

pub type Migrations {}

// At startup the server runs any of these that it hasn't run before. To change a table, add a step
// at the end, and never edit one that has run.
pub Migrations is db.Schema {
  steps = [
    // Another app has another id, so neither starts on the other's database.
    db.app_id("274dfd3bc47aeb1f"),
    idempotency_sql.create_table,
    db.step("create_burrow", "create table burrow (name text primary key)"),
    db.step(
      "create_account",
      """
        create table account (
          id bigserial primary key,
          name text not null,
          role text not null,
          token_hash bytea unique);
        insert into account (name, role) values ('admin', 'warden')
        """,
    ),
    db.step(
      "create_bird",
      """
        create table bird (id bigserial primary key, died_on date);
        create table band (
          id bigserial primary key,
          bird_id bigint not null references bird,
          number text not null unique,
          fitted_on date not null,
          burrow text references burrow,
          is_chick boolean not null);
        create index band_by_bird on band (bird_id)
        """,
    ),
    db_rules.always(
      "bird_has_a_band",
      "bird",
      "exists (select 1 from band where bird_id = bird.id)",
    ),
    db_rules.always(
      "one_band_a_day",
      "bird",
      "(select count(*) = count(distinct fitted_on) from band where bird_id = bird.id)",
      message: "A bird can't be given two bands on one day.",
    ),
    db_rules.always(
      "no_band_after_death",
      "bird",
      "not exists (select 1 from band where bird_id = bird.id and fitted_on > bird.died_on)",
      message: "A bird can't be given a band after its death.",
    ),
    db.step(
      "create_burrow_check",
      """
        create table burrow_check (
          id bigserial primary key,
          burrow text not null references burrow,
          date date not null,
          readings text[] not null,
          note text not null,
          entered_by bigint not null references account,
          withdrawn_at timestamptz);
        create index burrow_check_by_burrow on burrow_check (burrow, id)
        """,
    ),
    // A correction outlasts a band that's withdrawn, so band_id isn't a foreign key.
    db.step(
      "create_correction",
      """
        create table correction (
          id bigserial primary key,
          band_id bigint not null,
          reason text not null,
          made_by bigint not null references account,
          made_at timestamptz not null default now(),
          before jsonb not null,
          after jsonb,
          affected text not null);
        create index correction_by_band on correction (band_id, id)
        """,
    ),
    db_rules.always(
      "chick_band_comes_first",
      "band",
      """
        not is_chick or not exists (
          select 1 from band earlier
          where earlier.bird_id = band.bird_id and earlier.fitted_on < band.fitted_on)
        """,
      message: "Only a bird's first band can be fitted to it as a chick.",
    ),

    // A band is only altered or removed by a transaction that saves a correction of it. That's told
    // by `made_at`, since now() is the same throughout a transaction.
    db_rules.on_update(
      "band_changes_by_correction",
      "band",
      "exists (select 1 from correction where band_id = old.id and made_at = now())",
    ),
    db_rules.on_delete(
      "band_goes_by_correction",
      "band",
      "exists (select 1 from correction where band_id = old.id and made_at = now())",
    ),
    db_rules.on_update("correction_is_final", "correction", "false"),
    db_rules.on_delete("correction_is_kept", "correction", "false"),

    // The admin's token is a setting. A stored one would outlast a change to that.
    db.step(
      "admin_has_no_stored_token",
      """
        update account set token_hash = null where id = 1;
        alter table account add constraint admin_has_no_stored_token
          check (id <> 1 or token_hash is null)
        """,
    ),
    db.step(
      "index_burrow_check_by_date",
      "create index concurrently if not exists burrow_check_by_date on burrow_check (date)",
    ),

    // A ruling outlasts a bird that goes from the register, so residents has no foreign key.
    db.step(
      "create_ruling",
      """
        create table ruling (
          id bigserial primary key,
          burrow text not null references burrow,
          season bigint not null,
          residents bigint[] not null,
          reason text not null,
          made_by bigint not null references account,
          made_at timestamptz not null default now(),
          withdrawn_at timestamptz);
        create unique index one_ruling_in_force on ruling (burrow, season) where withdrawn_at is null
        """,
    ),
    db_rules.on_delete("ruling_is_kept", "ruling", "false"),
  ]
}
