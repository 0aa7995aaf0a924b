// Donations, opened bags and recounts.
import server/scenarios
import /src/main { with_server, with_server_in_zone }
import ./steps { add_food, donate, manager, post_bag, skip_days }

with scenarios

test "a donation needs a known food, some grams and dates that make sense" {
  with_server(() => {
    kibble = add_food("Kibble")
    expect post_bag(manager(), kibble, 2000).text_at("received_on") == "2027-03-01"
    expect post_bag(manager(), kibble + 1, 2000).text_at("code") == "unknown_food"
    expect post_bag(manager(), kibble, 0).status() == 400
    expect post_bag(manager(), kibble, 2000, "2027-02-30").status() == 400

    part_used = `{"food_id":1,"grams":900,"expires_on":"9999-12-31","opened_on":"2027-02-01"}`
    expect manager().post("/bags", part_used).text_at("last_good_day") == "2027-03-15"
    expect manager().post("/bags", part_used.replace("02-01", "03-02")).status() == 400
  })
}

test "opening a bag starts its six weeks, once" {
  with_server(() => {
    id = donate(add_food("Kibble"), 2000)
    expect manager().get("/bags/{id}").text_at("last_good_day") == "2028-01-01"
    expect manager().post("/bags/{id}/open", "").text_at("last_good_day") == "2027-04-12"
    skip_days(1)
    expect manager().post("/bags/{id}/open", "").text_at("last_good_day") == "2027-04-12"
    expect manager().post("/bags/{id + 1}/open", "").status() == 404
  })
}

test "a bag that's recounted as empty leaves the list" {
  with_server(() => {
    (kibble, chunks) = (add_food("Kibble"), add_food("Chunks"))
    (spoiled, _, _) = (donate(kibble, 2000), donate(kibble, 500), donate(chunks, 500))
    expect manager().patch("/bags/{spoiled}", `{"grams_left":-1}`).status() == 400
    expect manager().patch("/bags/{spoiled}", `{"grams_left":0}`).int_at("grams_received") == 2000
    expect manager().get("/bags?food_id={kibble}").int_at("items.size") == 1
  })
}

// This runs many times, and loses a different reply each time.
test "a retried donation is counted once" {
  with_server(() => {
    (client, kibble) = (manager().with_header("idempotency-key", "k"), add_food("Kibble"))
    _ = simulate(only: [:lost_reply], () => post_bag(client, kibble, 2000))
    expect post_bag(client, kibble, 2000).status() == 201
    expect manager().get("/bags").int_at("items.size") == 1
  })
}

// It's 09:00 UTC, so Hawaii is still in the day before.
test "the day is the one in the shelter's time zone" {
  with_server_in_zone("HST10", () => {
    expect post_bag(manager(), add_food("Kibble"), 2000).text_at("received_on") == "2027-02-28"
  })
}
