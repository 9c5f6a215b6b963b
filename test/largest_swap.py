#!/usr/bin/env python3
"""Runs the largest swap through the built server: 30 cooks, 99 portions each, every tick, and
every allergen added after the deal. Then the same cooks tick so as to need hundreds of trades,
and then do so again with less room in their freezers."""
import http.client
import json
import os
import re
import subprocess
import time
from concurrent.futures import ThreadPoolExecutor
from pathlib import Path

COOKS, PORTIONS = 30, 99
ALLERGENS = """gluten dairy eggs peanuts tree_nuts soy sesame fish shellfish
    celery lupin mustard sulfites""".split()
LOG = Path("server.log")


def wait_for_log(pattern):
    for _ in range(1200):
        if found := re.search(pattern, LOG.read_text(), re.S | re.M):
            return found
        time.sleep(0.05)
    raise SystemExit(f"The server never logged {pattern}:\n{LOG.read_text()}")


class Cook:
    def __init__(self, number):
        # The server limits how fast one address creates accounts, so each cook has their own.
        self.address, self.cookie = f"127.0.0.{number + 2}", ""
        email = f"cook{number}@example.com"
        account = dict(name="🍲" * 100, email=email, password="a-long-password")
        self.call("account/join", **account, code=None)
        code = wait_for_log(rf'to "{email}".*?mail: +(\S+)\n')[1]
        self.call("account/join", **account, code=code)

    def call(self, export, **arguments):
        port, origin = int(os.environ["PORT"]), os.environ["URL"].rstrip("/")
        server = http.client.HTTPConnection("127.0.0.1", port, 60, (self.address, 0))
        headers = {"content-type": "application/json", "origin": origin, "cookie": self.cookie}
        server.request("POST", f"/_calls/{export}", json.dumps(arguments), headers)
        reply = server.getresponse()
        body = reply.read()
        server.close()
        assert reply.status < 300, (export, reply.status, body)
        if cookies := reply.headers.get_all("set-cookie"):
            self.cookie = "; ".join(cookie.split(";")[0] for cookie in cookies)
        return json.loads(body or "null")

    def tick(self, swap, seats):
        for seat, dish in enumerate(self.call("dishes/list", id=swap)):
            if seat in seats and not dish["is_mine"]:
                self.call("dishes/set_tick", version=dish["version"], id=swap, is_ticked=True)


def start_swap(pool, cooks, ticks_of):
    host = cooks[0]
    swap = host.call("swaps/start", details=dict(title="Everyone", day="2999-01-01"))
    code = host.call("invitations/code", id=swap)
    recipe = dict(name="🍲" * 60, diet="vegan", ingredients="🥕" * 400)
    batch = dict(recipe=recipe, portions=PORTIONS, reheating="🔥" * 400)
    for cook in cooks:
        cook.call("invitations/accept", code=code, batch=batch)
    list(pool.map(lambda seat: cooks[seat].tick(swap, ticks_of(seat)), range(COOKS)))
    return swap


def close_and_deal(host, swap):
    for step in ["close", "deal"]:
        began = time.monotonic()
        host.call(f"hosting/{step}", id=swap, seen=host.call("hosting/standings", id=swap))
        print(f"{step} took {time.monotonic() - began:.3f} s")


def run_swap(pool, cooks):
    swap = start_swap(pool, cooks, lambda seat: range(COOKS))
    close_and_deal(cooks[0], swap)

    began = time.monotonic()
    list(pool.map(lambda it: it.call("dishes/add_allergens", id=swap, allergens=ALLERGENS), cooks))
    print(f"adding every allergen took {time.monotonic() - began:.3f} s")

    for cook in cooks:
        outcome = cook.call("boxes/outcome", id=swap)
        counts = sorted(pile["count"] for pile in outcome["packing_list"]["piles"])
        assert counts == [3] * 17 + [4] * 12 and outcome["spare"] == [], counts
        for pile in outcome["packing_list"]["piles"]:
            dish = pile["dish"]
            assert dish["batch"]["recipe"]["allergens"] == dish["late_allergens"] == ALLERGENS
        assert cook.call("swaps/one", id=swap)["has_allergen_warning"]


def run_trades(pool, cooks):
    # Everyone ticks the first half of the dishes, whose cooks each tick one of the rest too. Every
    # box is full just when those cooks take nothing but that one.
    host, half = cooks[0], COOKS // 2
    swap = start_swap(pool, cooks, lambda seat: [*range(half), seat + half])
    began = time.monotonic()
    rounds, varied, fullest = host.call("hosting/forecasts", id=swap)
    print(f"forecasting {rounds['spare']} trades took {time.monotonic() - began:.3f} s")
    assert rounds["spare"] > 600 and rounds["spare"] >= varied["spare"] > fullest["spare"] == 0

    host.call("hosting/set_way", id=swap, way="fullest")
    close_and_deal(host, swap)
    lists = [cook.call("boxes/outcome", id=swap)["packing_list"] for cook in cooks]
    assert all(len(it["portions"]) == PORTIONS for it in lists)
    assert all(set(lists[seat]["portions"]) == {seat + half + 1} for seat in range(half))
    assert sum(it["traded"]["gained"] for it in lists) == rounds["spare"]


def run_rooms(pool, cooks):
    # As above, the first half can always be filled from their own extra dish, and the rest share
    # theirs. So the fullest deal fills every box.
    host, half = cooks[0], COOKS // 2
    swap = start_swap(pool, cooks, lambda seat: [*range(half), seat + half])
    rooms = [PORTIONS - seat for seat in range(COOKS)]
    for cook, room in zip(cooks, rooms):
        cook.call("dishes/set_room", id=swap, change=dict(was=None, now=room))
    began = time.monotonic()
    rounds, _, fullest = host.call("hosting/forecasts", id=swap)
    print(f"forecasting with rooms took {time.monotonic() - began:.3f} s")
    assert rounds["short"] and not fullest["short"] and fullest["boxed"] == sum(rooms)

    host.call("hosting/set_way", id=swap, way="fullest")
    close_and_deal(host, swap)
    for cook, room in zip(cooks, rooms):
        outcome = cook.call("boxes/outcome", id=swap)
        box = outcome["packing_list"]
        assert (box["brought"], box["room"], len(box["portions"])) == (PORTIONS, room, room)
        assert sum(pile["count"] for pile in outcome["spare"]) == COOKS * PORTIONS - sum(rooms)


with LOG.open("w") as log:
    settings = dict(os.environ, SMTP="log")
    program = subprocess.Popen(os.environ["PROGRAM"], env=settings, stdout=log, stderr=log)
try:
    wait_for_log("^ready")
    with ThreadPoolExecutor(4) as pool:
        cooks = list(pool.map(Cook, range(COOKS)))
        run_swap(pool, cooks)
        run_trades(pool, cooks)
        run_rooms(pool, cooks)
finally:
    program.terminate()
    program.wait()
