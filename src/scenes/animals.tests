// Admitting animals, and changing their diets and details.
import server/scenarios
import /src/main { with_server }
import ./steps {
  add_dog, add_food, add_worker, manager, ordinary, post_dog, post_food, put_diet, restricted_to,
}

with scenarios

test "an animal is admitted with a stated diet, of foods for its species" {
  with_server(() => {
    (kibble, for_cats) = (add_food("Kibble"), post_food(manager(), "Tuna", "cat").int_at("id"))
    expect post_dog("Rex", diet: restricted_to([kibble, kibble])).json_at("diet")
      == restricted_to([kibble])
    expect post_dog("Rex", diet: restricted_to([for_cats])).text_at("code") == "wrong_species"
    expect post_dog("Rex", on: for_cats).text_at("code") == "wrong_species"
    expect post_dog("Rex", diet: restricted_to([99])).text_at("code") == "unknown_food"
    expect post_dog("Rex", diet: `{"type":"ordinary","approved_food_ids":[1]}`).status() == 400

    no_diet = `{"name":"Rex","species":"dog","kcal_per_day":400}`
    expect manager().post("/animals", no_diet).status() == 400
  })
}

test "only the manager changes a diet" {
  with_server(() => {
    (ann, rex) = (add_worker("ann"), add_dog("Rex", diet: restricted_to([])))
    expect put_diet(ann, rex, ordinary).status() == 403
    expect ann.patch("/animals/{rex}", `{"diet":{"type":"ordinary"}}`).status() == 400
    expect ann.get("/animals/{rex}").json_at("diet") == restricted_to([])
    expect put_diet(manager(), rex, ordinary).status() == 200
    expect ann.get("/animals/{rex}").json_at("diet") == ordinary
  })
}

test "an animal's details can change until it leaves" {
  with_server(() => {
    path = "/animals/{add_dog("Rex")}"
    expect manager().patch(path, `{"kennel":"A1"}`).status() == 200
    expect manager().patch(path, `{"kcal_per_day":500}`).text_at("kennel") == "A1"
    expect not manager().patch(path, `{"kennel":null}`).contains("A1")
    expect manager().get("/animals").int_at("items.0.kcal_per_day") == 500

    expect manager().delete(path).status() == 204
    expect manager().get(path).status() == 404 and manager().delete(path).status() == 404
    expect manager().get("/animals").int_at("items.size") == 0
  })
}
