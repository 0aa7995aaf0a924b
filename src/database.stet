// The tables.
import server/db
import server/idempotency_sql

pub type Migrations {}

// At startup the server runs any of these that it hasn't run before. To change a table, add a step
// at the end, and never edit one that has run.
pub Migrations is db.Schema {
  steps = [
    // Another app has another id, so neither starts on the other's database. Only change it if you
    // copy this project to begin a new app.
    db.app_id("23d8ebac89f41b0f"),
    idempotency_sql.create_table,
    db.step(
      "create_account",
      """
        create table account (
          id bigserial primary key,
          name text not null,
          role text not null,
          token_hash bytea unique);
        insert into account (name, role) values ('admin', 'manager')
        """,
    ),
    db.step(
      "create_food",
      """
        create table food (
          id bigserial primary key,
          name text not null,
          species text not null,
          kcal_per_kg int not null check (kcal_per_kg between 100 and 10000),
          is_prescription boolean not null,
          unique (species, name))
        """,
    ),
    db.step(
      "create_bag",
      """
        create table bag (
          id bigserial primary key,
          food_id bigint not null references food,
          donor text,
          received_on date not null,
          grams_received int not null check (grams_received > 0),
          grams_left int not null check (grams_left between 0 and 1000000),
          expires_on date not null,
          opened_on date);
        create index bag_with_food_left on bag (food_id) where grams_left > 0
        """,
    ),
    db.step(
      "create_animal",
      """
        create table animal (
          id bigserial primary key,
          name text not null,
          species text not null,
          kcal_per_day int not null check (kcal_per_day between 1 and 20000),
          kennel text,
          is_restricted boolean not null,
          approved_food_ids bigint[] not null check (is_restricted or cardinality(approved_food_ids) = 0),
          arrival_food_id bigint references food,
          arrived_on date not null,
          left_on date);
        create index animal_in_care on animal (id) where left_on is null
        """,
    ),
  ]
}
