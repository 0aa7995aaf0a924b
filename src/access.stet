// Who is calling, and the tables. A statement takes each table from one of these functions.

import json { Json }
import keys
import sql { Row }
import server/auth
import server/http { SignedIn, Staff }
import server/tables

// ## Callers
// Anyone who's signed in works at the shelter, and shares all of its records. The library's `Staff`
// is the rank above that, which here is the manager.

pub type Worker = SignedIn<Text>
pub type Manager = Staff<Text>

// In order of rank, since the library knows a role by its number.
pub type Role = worker | manager
pub Role is Json
pub Role is Row

// The first migration adds this account, which is a manager.
pub const admin_id = 1

data TokenOwner is Row { id: Int, role: Role }

// The admin's only token is a setting, whatever its row has. Every other is stored, as its hash.
pub fn sign_in(request: http.SignInRequest, admin_token: keys.Key) -> auth.SignIn<Text> {
  proof = auth.verify_key("ADMIN_TOKEN", request.bearer(), admin_token) catch e {
    return auth.key_unavailable(e)
  }

  if proof is not none {
    return auth.by_proof_lookup(proof, _ => :found("{admin_id}", Int(Role.manager)))
  }

  auth.by_hash(request.bearer(), hash => {
    owner = Accounts.whole().find_by_token<TokenOwner>("token_hash", hash) else return :unknown
    if owner.id == admin_id { return :unknown }
    :found("{owner.id}", Int(owner.role))
  })
}

// ## Tables

pub type Accounts {}

Accounts is tables.OfMember {
  name = "account"
  member_column = "id"
}

pub fn accounts(manager: Manager) -> sql.Writable<Accounts, sql.Everyone> {
  Accounts.whole().for_staff(manager)
}

pub type Foods {}

Foods is tables.Shared {
  name = "food"
  fixed = ["species", "is_prescription"]
}

pub fn foods() -> sql.Writable<Foods, sql.Everyone> { Foods.rows() }

pub type Bags {}

Bags is tables.Shared {
  name = "bag"
  fixed = ["grams_received", "order_id"]
}

pub fn bags() -> sql.Writable<Bags, sql.Everyone> { Bags.rows() }

pub type Animals {}

Animals is tables.Shared {
  name = "animal"
  fixed = ["species"]
}

// Those that are still in the shelter's care.
pub fn animals() -> sql.Writable<Animals, sql.Everyone> { Animals.rows().where("left_on is null") }

pub type Handouts {}
Handouts is tables.Shared { name = "handout" }
pub fn handouts() -> sql.Writable<Handouts, sql.Everyone> { Handouts.rows() }

pub type Meals {}
Meals is tables.Shared { name = "meal" }
pub fn meals() -> sql.Writable<Meals, sql.Everyone> { Meals.rows() }

pub type Draws {}
Draws is tables.Shared { name = "draw" }
pub fn draws() -> sql.Writable<Draws, sql.Everyone> { Draws.rows() }

pub type Staples {}
Staples is tables.Shared { name = "staple" }
pub fn staples() -> sql.Writable<Staples, sql.Everyone> { Staples.rows() }

pub type Orders {}

Orders is tables.Shared {
  name = "food_order"
  fixed = ["food_id", "bags", "bag_grams", "price"]
}

pub fn orders() -> sql.Writable<Orders, sql.Everyone> { Orders.rows() }
