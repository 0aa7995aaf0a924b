// Kinds of food, and which of them are staples.
import server/scenarios
import /src/main { with_server }
import ./steps { add_food, add_worker, manager, post_food, put_staple }

with scenarios

// ## Foods

test "a food is listed once for each species, with a believable energy" {
  with_server(() => {
    expect post_food(manager(), "Kibble").int_at("kcal_per_kg") == 4000
    expect post_food(manager(), "Kibble").text_at("code") == "name_taken"
    expect post_food(manager(), "Kibble", "cat").status() == 201
    expect post_food(manager(), "Kibble", "Cat").status() == 400
    expect post_food(manager(), "Air", kcal_per_kg: 0).status() == 400
  })
}

test "only the manager corrects a food, and not to another's name" {
  with_server(() => {
    (kibble, _) = (add_food("Kibble"), add_food("Chunks"))
    expect add_worker("ann").patch("/foods/{kibble}", `{"kcal_per_kg":3500}`).status() == 403
    expect manager().patch("/foods/{kibble}", `{"kcal_per_kg":3500}`).status() == 200
    expect manager().patch("/foods/{kibble}", `{"name":"Chunks"}`).status() == 409
    expect manager().get("/foods").int_at("items.0.kcal_per_kg") == 3500
  })
}

// ## Staples

test "a food shows its terms for as long as it's a staple" {
  with_server(() => {
    (_, kibble) = (add_food("Chunks"), add_food("Kibble"))
    expect put_staple(manager(), kibble).int_at("staple.bag_grams") == 1000
    expect put_staple(manager(), kibble, 2000, 900, 21).status() == 200

    terms = `{"bag_grams":2000,"price":900,"delivery_days":21}`
    listed = add_worker("ann").get("/foods")
    expect listed.json_at("items.1.staple") == terms
      and not listed.json_at("items.0").contains("staple")
    expect manager().patch("/foods/{kibble}", `{"name":"Bites"}`).json_at("staple") == terms

    expect manager().delete("/foods/{kibble}/staple").text_at("name") == "Bites"
    expect not manager().get("/foods").contains("staple")
  })
}

test "only the manager sets a staple's terms, and they have to make sense" {
  with_server(() => {
    (ann, kibble) = (add_worker("ann"), add_food("Kibble"))
    expect put_staple(ann, kibble).status() == 403
    expect put_staple(manager(), kibble + 1).status() == 404
    for (grams, price, days) in [(0, 1, 1), (1_000_001, 1, 1), (1, -1, 1), (1, 1, -1), (1, 1, 22)] {
      expect put_staple(manager(), kibble, grams, price, days).status() == 400
    }

    expect put_staple(manager(), kibble, 1, 0, 0).status() == 200
    expect ann.delete("/foods/{kibble}/staple").status() == 403
    expect manager().delete("/foods/{kibble + 1}/staple").status() == 404
  })
}
