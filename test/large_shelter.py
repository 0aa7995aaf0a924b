#!/usr/bin/env python3
# Runs a very large shelter through the built server: 1,000 animals, 300 foods, ten staples and
# 3,000 bags, with eight hands recording at once. PROGRAM is the server, PORT is free, and
# DATABASE_URL is empty.
import collections
import concurrent.futures
import datetime
import http.client
import json
import os
import random
import socket
import subprocess
import time

PORT = int(os.environ["PORT"])
TOKEN = "the-manager-token-for-this-test"
rng = random.Random(1)

# It's about noon in the shelter's zone, so the day can't change during the test.
HOURS_BEHIND_UTC = datetime.datetime.now(datetime.timezone.utc).hour - 12


def start():
    settings = {"ADMIN_TOKEN": TOKEN, "TZ": f"SHELTER{HOURS_BEHIND_UTC}"}
    with open("server.log", "a") as log:
        server = subprocess.Popen([os.environ["PROGRAM"]], env={**os.environ, **settings}, stderr=log)
    while server.poll() is None:
        try:
            socket.create_connection(("127.0.0.1", PORT)).close()
            return server
        except ConnectionRefusedError:
            time.sleep(0.05)
    raise AssertionError("the server didn't start")


def call(method, path, body=None):
    headers = {"Content-Type": "application/json", "Authorization": f"Bearer {TOKEN}"}
    connection = http.client.HTTPConnection("127.0.0.1", PORT, timeout=120)
    connection.request(method, path, None if body is None else json.dumps(body), headers)
    response = connection.getresponse()
    text = response.read()
    connection.close()
    assert response.status in (200, 201), (method, path, response.status, text)
    return text.decode() if path.endswith(".txt") else json.loads(text)


def timed(method, path, body=None):
    began = time.monotonic()
    reply = call(method, path, body)
    print(f"{method} {path}: {time.monotonic() - began:.2f} s", flush=True)
    return reply


def add_foods():
    return [
        call("POST", "/foods", {
            "name": f"Food {n}",
            "species": "cat" if n % 2 else "dog",
            "kcal_per_kg": rng.randint(3000, 4500),
            "is_prescription": n % 25 == 0,
        })
        for n in range(300)
    ]


def add_animal(n, foods):
    species = rng.choice(["cat", "dog"])
    suitable = [food["id"] for food in foods if food["species"] == species]
    diet, arrival = {"type": "ordinary"}, rng.choice(suitable)
    if n % 10 == 0:
        diet = {"type": "restricted", "approved_food_ids": [arrival] + rng.sample(suitable, 2)}
    return call("POST", "/animals", {
        "name": f"Animal {n}",
        "species": species,
        "kcal_per_day": rng.randint(150, 350) if species == "cat" else rng.randint(300, 1800),
        "kennel": f"K{n % 400:03}",
        "diet": diet,
        "arrival_food_id": arrival,
    })


def donate(count, foods, today):
    for _ in range(count):
        call("POST", "/bags", {
            "food_id": rng.choice(foods)["id"],
            "grams": rng.randint(300, 5000),
            "expires_on": str(today + datetime.timedelta(days=rng.randint(-5, 150))),
        })


# Their bags run from pouches to sacks.
def add_staples(foods):
    for n, food in enumerate(foods[1:11]):
        grams = [85, 400, 2000, 12000, 25000][n // 2]
        terms = {"bag_grams": grams, "price": grams * rng.randint(20, 60) // 100, "delivery_days": n}
        call("PUT", f"/foods/{food['id']}/staple", terms)


def check_order_list(most_seconds):
    began = time.monotonic()
    wanted = timed("GET", "/order-list")
    assert time.monotonic() - began < most_seconds
    print([(line["bags"], line["bag_grams"]) for line in wanted["lines"]], len(wanted["still_short"]), "short")
    assert wanted["lines"] and wanted["total_cost"] == sum(line["cost"] for line in wanted["lines"])
    return wanted


def order_and_deliver(wanted, today):
    placed = [call("POST", "/orders", {key: line[key] for key in ("food_id", "bags")}) for line in wanted["lines"]]
    print("With that on order")
    assert timed("GET", "/order-list")["lines"] == []

    before, expires_on = grams_on_hand(), str(today + datetime.timedelta(days=365))
    for order in placed:
        call("POST", f"/orders/{order['id']}/deliveries", {"bags": order["bags"], "expires_on": expires_on})
    assert grams_on_hand() == before + sum(line["bags"] * line["bag_grams"] for line in wanted["lines"])


def check_reports(animals):
    sheet = timed("GET", "/sheet")
    assert len(sheet["animals"]) + len(sheet["fosters"]) == len(animals)
    for line in sheet["animals"]:
        approved = animals[line["animal_id"]]["diet"].get("approved_food_ids")
        for portion in line["meal"]["portions"]:
            assert approved is None or portion["food_id"] in approved, line

    plan = timed("GET", "/plan")
    assert all(food["planned_grams"] <= food["unexpired_grams"] for food in plan["foods"])
    changes = [change for animal in plan["animals"] for change in animal["changes"]]
    print(collections.Counter(change.get("abrupt", "gradual") for change in changes))

    shopping = timed("GET", "/shopping-list")
    for kind in ("must_buy", "for_gradual_changes"):
        print(kind, sum(item["grams"] for item in shopping[kind]) // 1000, "kg")
    return sheet, shopping


def grams_on_hand():
    return sum(food["unexpired_grams"] for food in call("GET", "/plan")["foods"])


def feed(line):
    portions = [{"food_id": p["food_id"], "grams": p["grams"]} for p in line["meal"]["portions"]]
    call("POST", f"/animals/{line['animal_id']}/feedings", {"portions": portions})
    return sum(portion["grams"] for portion in portions)


# The bag that was sent is taken to be another food, of the other species.
def correct_sent_bag(shipment, foods):
    bag = call("GET", f"/bags/{shipment['bags'][0]['bag_id']}")
    before, right_food = grams_on_hand(), bag["food_id"] % len(foods) + 1
    assert timed("PATCH", f"/bags/{bag['id']}", {"food_id": right_food}) == {**bag, "food_id": right_food}
    assert grams_on_hand() == before

    handouts = call("GET", f"/animals/{shipment['animal_id']}/handouts")["items"]
    meals = next(each["meals"] for each in handouts if each["id"] == shipment["id"])
    assert all(portion["food_id"] != bag["food_id"] for meal in meals for portion in meal["portions"])


server = start()
try:
    today = datetime.date.fromisoformat(call("GET", "/sheet")["day"])
    foods = add_foods()
    add_staples(foods)

    print("With 100 animals")
    admitted = [add_animal(n, foods) for n in range(100)]
    donate(100, foods, today)
    check_order_list(most_seconds=5)

    admitted += [add_animal(n, foods) for n in range(100, 1000)]
    animals = {animal["id"]: animal for animal in admitted}

    print("With 1,000, and food for about a week")
    donate(400, foods, today)
    _, shopping = check_reports(animals)
    assert shopping["must_buy"]
    check_order_list(most_seconds=120)

    print("With food for about a month")
    donate(2500, foods, today)
    sheet, _ = check_reports(animals)
    assert timed("GET", "/sheet.txt").count("Animal ") >= len(animals)

    before, began = grams_on_hand(), time.monotonic()
    to_feed = [line for line in sheet["animals"] if line["meal"]["status"] == "to_feed"]
    with concurrent.futures.ThreadPoolExecutor(8) as hands:
        fed = sum(hands.map(feed, to_feed[::2]))
        assert [line for line in timed("GET", "/sheet")["animals"] if line["meal"]["status"] == "to_feed"] == to_feed[1::2]
        fed += sum(hands.map(feed, to_feed[1::2]))
    print(f"{len(to_feed)} feedings: {time.monotonic() - began:.2f} s")

    call("PUT", "/animals/2/foster", {"home": "The Lees"})
    shipment = timed("POST", "/animals/2/foster/days", {"days": 7})
    sent = sum(bag["grams"] for bag in shipment["bags"])
    correct_sent_bag(shipment, foods)

    # Less than a meal, of a food that nobody could have used, so it isn't reserved.
    treats = call("POST", "/foods", {"name": "Treats", "species": animals[2]["species"], "kcal_per_kg": 3000})
    scrap = call("POST", "/bags", {"food_id": treats["id"], "grams": 1, "expires_on": "9999-01-01"})
    timed("POST", "/animals/2/foster/bags", {"bag_id": scrap["id"]})

    server.kill()
    server.wait()
    server = start()
    assert grams_on_hand() == before - fed - sent
    assert all(line["meal"]["status"] != "to_feed" for line in call("GET", "/sheet")["animals"])

    order_and_deliver(check_order_list(most_seconds=120), today)
finally:
    server.kill()
    server.wait()
