// Accounts and their tokens.
import server/scenarios { TestClient, anonymous }
import /src/main { with_server }
import ./steps {
  add_account, add_worker, manager, post_food, refusal_of, with_new_token, with_token,
}

with scenarios

test "only the manager hands out tokens, and a new token ends the last one" {
  with_server(() => {
    ann = add_worker("ann")
    expect post_food(ann, "Kibble").status() == 201
    expect post_food(anonymous(), "Chunks").status() == 401
    expect ann.post("/accounts/2/token", "").status() == 403
    expect manager().post("/accounts/2/token", "").status() == 201
    expect post_food(ann, "Chunks").status() == 401
  })
}

test "the first manager's token isn't replaced here, though another manager's is" {
  with_server(() => {
    id = add_account("Max", "manager")
    (first, second) = (with_new_token("first", id), with_new_token("second", id))
    expect first.get("/order-list").status() == 401 and second.get("/order-list").status() == 200

    for asker in [manager(), second] {
      refused = asker.post("/accounts/1/token", "")
      expect refused.status() == 409 and refused.text_at("code") == "admin_token"
      expect refused.contains("ADMIN_TOKEN") and refused.contains("restart")
    }

    expect manager().get("/order-list").status() == 200
  })
}

test "a token that's stored for the first manager doesn't work, as it would for another" {
  (id, status) = each((1, 401), (2, 200))
  with_server(() => {
    token: Text = "a token that was handed out earlier"
    _ = add_account("Max", "manager")
    expect refusal_of(
      "update account set token_hash = sha256(convert_to({token}, 'UTF8')) where id = {id}"
    ) == "saved"
    expect with_token("holder", token).get("/order-list").status() == status
  })
}

// The first manager, a second one and a worker.
type AccountId = Int where 1 <= it <= 3
type Replacements = List<(AccountId, AccountId)> where 3 <= it.size <= 10

test "whoever asks for whose, an account's one working token is the last that it was given" (
  replacements: Replacements,
) {
  with_server(() => {
    var latest = [
      manager(),
      with_new_token("Max", add_account("Max", "manager")),
      add_worker("Ann"),
    ]
    var ended = List<TestClient>()
    for n, (asker, id) in replacements {
      reply = latest[asker - 1].post("/accounts/{id}/token", "")
      if reply.status() == 201 {
        ended.push(replace(edit latest[id - 1], with_token("token {n}", reply.text_at("token"))))
      }

      for holder in ended { expect holder.get("/foods").status() == 401 }
      for holder in latest { expect holder.get("/foods").status() == 200 }
    }
  })
}
