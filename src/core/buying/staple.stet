// The foods that the shelter buys, and the terms that it buys them on.
import json { Json }
import sql { Row }
import ../food { FoodId }
import ../stock { SomeGrams }

// The most is what its column holds.
pub type Cents = Int where 0 <= it <= 2_147_483_647
pub type DeliveryDays = Int where 0 <= it <= 21

// The price is for one bag.
pub data Terms is Json, Row { bag_grams: SomeGrams, price: Cents, delivery_days: DeliveryDays }
pub data Staple is Row { food_id: FoodId, terms: Terms }
