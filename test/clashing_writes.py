#!/usr/bin/env python3
"""Requests that clash over a firefighter or a name each get their answer, and none of them stalls."""
import json, random, threading, time, urllib.error
from concurrent.futures import ThreadPoolExecutor
from harness import add_crews, call, day, set_limits, with_server

CREWS = range(1, 17)
REFUSED = "409 already_in_a_crew"
tokens = {}


def add_firefighter():
    return call("POST", "/firefighters", {"name": "Ann", "qualifications": []})["id"]


def joining(crew, person, first, last=None):
    body = {"firefighter_id": person, "first_day": day(first)}
    body["last_day"] = None if last is None else day(last)
    return "POST", f"/crews/{crew}/memberships", body, tokens[crew]


def ending(crew, id, last):
    body = {"last_day": None if last is None else day(last)}
    return "PATCH", f"/crews/{crew}/memberships/{id}", body, tokens[crew]


def at_once(requests):
    """Returns "ok" or the refusal for each, and fails if they take a second."""
    ready = threading.Barrier(len(requests))

    def outcome(request):
        ready.wait()
        try:
            call(*request)
            return "ok"
        except urllib.error.HTTPError as refusal:
            return f"{refusal.code} {json.load(refusal).get('code')}"

    began = time.monotonic()
    with ThreadPoolExecutor(len(requests)) as pool:
        outcomes = list(pool.map(outcome, requests))
    took = time.monotonic() - began
    assert took < 1, f"a round took {took:.1f} s: {outcomes}"
    return outcomes


def check_adding(crews):
    for _ in range(100):
        person = add_firefighter()
        outcomes = at_once([joining(crew, person, 1) for crew in crews])
        assert sorted(outcomes) == [REFUSED] * 15 + ["ok"], outcomes


def check_reopening():
    for _ in range(400):
        person = add_firefighter()
        id = call(*joining(1, person, 1, 20))["id"]
        outcomes = at_once([ending(1, id, None), joining(2, person, 25)])
        assert sorted(outcomes) == [REFUSED, "ok"], outcomes


def check_any_clash():
    """Draws writes that name one firefighter, on days before and after today, which is day -20."""
    rng = random.Random(1)
    set_limits(14, 2)
    for _ in range(300):
        person, crews = add_firefighter(), rng.sample(CREWS, 4)
        stays = [(crews[0], -30), (crews[1], -10), (crews[2], 10)]
        held = [(crew, n, call(*joining(crew, person, n, n + 5))["id"]) for crew, n in stays]

        def draw():
            crew, first, id = rng.choice(held)
            other, begins = rng.choice(crews), rng.randrange(-40, 30)
            days = {"first_day": day(first), "last_day": day(first)}
            rest = {"activity": "rest", "firefighter_id": person, **days}
            return rng.choice([
                joining(other, person, begins),
                joining(other, person, begins, begins + rng.randrange(9)),
                ending(crew, id, None),
                ending(crew, id, first + rng.randrange(30)),
                ("DELETE", f"/crews/{crew}/memberships/{id}", None, tokens[crew]),
                ("POST", f"/crews/{crew}/entries", rest, tokens[crew]),
                ("PUT", f"/firefighters/{person}", {"name": f"Ann {begins}", "qualifications": []}),
            ])

        for outcome in at_once([draw() for _ in range(rng.randint(2, 16))]):
            assert outcome == "ok" or outcome[:3] in ["404", "409"], outcome


def check_renaming():
    """Two or three crews, or crew types, are each given the next one's name."""
    for turn in range(200):
        names = list(enumerate([[2, 1], [2, 3, 1]][turn % 2], 1))
        crew, crew_type = {"crew_type_id": 1, "leader_id": 2}, {"min_size": 1, "required": {}}
        for requests in [
            [("PUT", f"/crews/{id}", {"name": f"Crew {n}", **crew}) for id, n in names],
            [("PUT", f"/crew-types/{id}", {"name": f"Type {n}", **crew_type}) for id, n in names],
        ]:
            outcomes = at_once(requests)
            assert all(outcome.startswith("409") for outcome in outcomes), outcomes


def check():
    for crew in CREWS:
        tokens[crew] = add_crews(1)
    check_any_clash()
    check_adding(CREWS)
    check_adding([1] * 16)
    check_reopening()
    check_renaming()


with_server(check)
