#!/usr/bin/env python3
"""Requests that clash over one firefighter each get their answer, and none of them stalls."""
import json, threading, time, urllib.error
from concurrent.futures import ThreadPoolExecutor
from harness import call, day, with_server

CREWS = range(1, 17)
REFUSED = "409 already_in_a_crew"
tokens = {}


def add_crews():
    call("POST", "/crew-types", {"name": "Any", "min_size": 1, "required": {}})
    for crew in CREWS:
        leader = call("POST", "/accounts", {"name": f"Leader {crew}", "role": "leader"})["id"]
        tokens[crew] = call("POST", f"/accounts/{leader}/token")["token"]
        call("POST", "/crews", {"name": f"Crew {crew}", "crew_type_id": 1, "leader_id": leader})


def add_firefighter():
    return call("POST", "/firefighters", {"name": "Ann", "qualifications": []})["id"]


def joining(crew, person, first, last=None):
    body = {"firefighter_id": person, "first_day": day(first)}
    body["last_day"] = None if last is None else day(last)
    return "POST", f"/crews/{crew}/memberships", body, tokens[crew]


def ending(crew, id, last):
    body = {"last_day": None if last is None else day(last)}
    return "PATCH", f"/crews/{crew}/memberships/{id}", body, tokens[crew]


def at_once(requests):
    """Returns "ok" or the refusal for each, and fails if they take a second."""
    ready = threading.Barrier(len(requests))

    def outcome(request):
        ready.wait()
        try:
            call(*request)
            return "ok"
        except urllib.error.HTTPError as refusal:
            return f"{refusal.code} {json.load(refusal).get('code')}"

    began = time.monotonic()
    with ThreadPoolExecutor(len(requests)) as pool:
        outcomes = list(pool.map(outcome, requests))
    took = time.monotonic() - began
    assert took < 1, f"a round took {took:.1f} s: {outcomes}"
    return outcomes


def check_adding(crews):
    for _ in range(100):
        person = add_firefighter()
        outcomes = at_once([joining(crew, person, 1) for crew in crews])
        assert sorted(outcomes) == [REFUSED] * 15 + ["ok"], outcomes


def check_reopening():
    for _ in range(400):
        person = add_firefighter()
        id = call(*joining(1, person, 1, 20))["id"]
        outcomes = at_once([ending(1, id, None), joining(2, person, 25)])
        assert sorted(outcomes) == [REFUSED, "ok"], outcomes


def check():
    add_crews()
    check_adding(CREWS)
    check_adding([1] * 16)
    check_reopening()


with_server(check)
