// The tables.
import server/db
import server/db_rules
import server/idempotency_sql

pub type Migrations {}

// At startup the server runs any of these that it hasn't run before. To change a table, add a step
// at the end, and never edit one that has run.
pub Migrations is db.Schema {
  steps = [
    // Another app has another id, so neither starts on the other's database. Only change it if you
    // copy this project to begin a new app.
    db.app_id("23d8ebac89f41b0f"),
    idempotency_sql.create_table,
    db.step(
      "create_account",
      """
        create table account (
          id bigserial primary key,
          name text not null,
          role text not null,
          token_hash bytea unique);
        insert into account (name, role) values ('admin', 'manager')
        """,
    ),
    db.step(
      "create_food",
      """
        create table food (
          id bigserial primary key,
          name text not null,
          species text not null,
          kcal_per_kg int not null check (kcal_per_kg between 100 and 10000),
          is_prescription boolean not null,
          unique (species, name))
        """,
    ),
    db.step(
      "create_bag",
      """
        create table bag (
          id bigserial primary key,
          food_id bigint not null references food,
          donor text,
          received_on date not null,
          grams_received int not null check (grams_received > 0),
          grams_left int not null check (grams_left between 0 and 1000000),
          expires_on date not null,
          opened_on date);
        create index bag_with_food_left on bag (food_id) where grams_left > 0
        """,
    ),
    db.step(
      "create_animal",
      """
        create table animal (
          id bigserial primary key,
          name text not null,
          species text not null,
          kcal_per_day int not null check (kcal_per_day between 1 and 20000),
          kennel text,
          is_restricted boolean not null,
          approved_food_ids bigint[] not null check (is_restricted or cardinality(approved_food_ids) = 0),
          arrival_food_id bigint references food,
          arrived_on date not null,
          left_on date);
        create index animal_in_care on animal (id) where left_on is null
        """,
    ),
    db.step(
      "create_handout",
      """
        create table handout (
          id bigserial primary key,
          animal_id bigint not null references animal,
          recorded_on date not null,
          recorded_by bigint not null references account);
        create index handout_by_animal on handout (animal_id, id);

        create table meal (
          animal_id bigint not null references animal,
          day date not null,
          handout_id bigint not null references handout on delete cascade,
          food_id bigint not null references food,
          old_food_id bigint references food,
          mixed_day int check (mixed_day between 1 and 6),
          is_abrupt boolean not null,
          portions jsonb not null,
          check ((old_food_id is null) = (mixed_day is null)),
          constraint fed_once primary key (animal_id, day));
        create index meal_by_handout on meal (handout_id);

        create table draw (
          handout_id bigint not null references handout on delete cascade,
          bag_id bigint not null references bag,
          grams int not null check (grams > 0),
          primary key (handout_id, bag_id))
        """,
    ),
    db.step(
      "add_foster_home",
      """
        alter table animal add column foster_home text;
        alter table handout add column foster_home text
        """,
    ),
    db.step(
      "add_draw_is_returnable",
      """
        alter table draw add column is_returnable boolean not null default true;
        create index returnable_draw on draw (bag_id) where is_returnable
        """,
    ),

    // The routes keep to a restricted diet themselves. These rules fail one that forgets to. They
    // read no third table, since that makes feedings take twice as long.
    db_rules.on_insert(
      "meal_is_approved",
      "meal",
      """
        jsonb_array_length(new.portions -> 'items') = (
          select count(*) from animal, jsonb_array_elements(new.portions -> 'items') as portions (item)
          where animal.id = new.animal_id
            and (not animal.is_restricted
              or (portions.item ->> 'food_id')::bigint = any(animal.approved_food_ids)))
        """,
    ),
    db_rules.on_update("meal_is_final", "meal", "false"),

    // The database doesn't know the shelter's zone. A meal that's later than tomorrow in UTC is
    // still to come in any zone, so it's one that was sent.
    db_rules.on_update(
      "sent_meals_stay_approved",
      "animal",
      """
        not new.is_restricted or not exists (
          select 1 from meal, jsonb_array_elements(meal.portions -> 'items') as portions (item)
          where meal.animal_id = new.id
            and meal.day > (now() at time zone 'UTC')::date + 1
            and (portions.item ->> 'food_id')::bigint <> all(new.approved_food_ids))
        """,
    ),
    db.step("add_draw_by_bag", "create index draw_by_bag on draw (bag_id)"),
    db.step(
      "create_staple",
      """
        create table staple (
          food_id bigint primary key references food,
          bag_grams int not null check (bag_grams between 1 and 1000000),
          price int not null check (price >= 0),
          delivery_days int not null check (delivery_days between 0 and 21))
        """,
    ),
    db.step(
      "create_food_order",
      """
        create table food_order (
          id bigserial primary key,
          food_id bigint not null references food,
          bags int not null check (bags > 0),
          bag_grams int not null check (bag_grams between 1 and 1000000),
          price int not null check (price >= 0),
          placed_on date not null,
          due_on date not null,
          bags_delivered int not null default 0 check (bags_delivered >= 0),
          bags_to_come int not null check (bags_to_come >= 0),
          constraint no_more_than_ordered check (bags_to_come <= bags - bags_delivered));
        create index open_order on food_order (id) where bags_to_come > 0
        """,
    ),
    db.step(
      "add_bag_order_id",
      """
        alter table bag add column order_id bigint references food_order;
        create index bag_by_order on bag (order_id) where order_id is not null
        """,
    ),
    db_rules.always(
      "delivered_bags_are_stocked",
      "food_order",
      "bags_delivered = (select count(*) from bag where order_id = food_order.id)",
    ),
    db.step(
      "add_draw_was_sealed",
      "alter table draw add column was_sealed boolean not null default false",
    ),
  ]
}
