#!/usr/bin/env python3
"""Runs the built program on the largest bookings and releases, and with many dispatchers at once."""
import json, urllib.error
from concurrent.futures import ThreadPoolExecutor
from harness import START, add_crews, add_firefighters, call, day, fill_crews, proposal, set_limits
from harness import sql, timed, with_server

# The first crew is of the largest type. Each person in the others moves to the next crew on day 11.
SIZE, SMALL_CREWS, SMALL_SIZE = 200, 60, 20
CODES = [f"QUALIFICATION{n:03}" for n in range(100)]


def booking(crew_id, first, last, travel):
    return {"crew_id": crew_id, "incident": "A fire", **proposal(first, last, travel)}


def release(title, id, last):
    return timed(title, "PATCH", f"/bookings/{id}", {"last_day": day(last)})


def read_all(path):
    page = call("GET", path)
    items = page["items"]
    while page.get("next"):
        page = call("GET", f"{path}?after={page['next']}")
        items += page["items"]
    return items


def has_warnings(shown):
    return shown["over_limit"] or shown["shortages"] or shown["committed_on"]


def fill_database():
    add_crews(1, required={code: 1 for code in CODES[50:]})
    add_firefighters(SIZE, CODES, valid_through="2099-12-31")
    fill_crews(SIZE)

    add_crews(SMALL_CREWS, min_size=SMALL_SIZE)
    add_firefighters(SMALL_CREWS * SMALL_SIZE)
    sql(f"""
      insert into membership (crew_id, firefighter_id, first_day, last_day)
        select 2 + (id + moved) % {SMALL_CREWS}, id, date '{START}' + 11 * moved,
          case when moved = 0 then date '{START}' + 10 end
        from firefighter, generate_series(0, 1) moved where id > {SIZE}
    """)


def check_dispatchers_at_once():
    """Everyone could go on either of two trips, but not on both, and each is asked for twice."""
    set_limits(14, 2)

    def outcome(body):
        try:
            return call("POST", "/bookings", body)["id"]
        except urllib.error.HTTPError as refusal:
            assert refusal.code == 409, refusal
            assert json.load(refusal)["code"] in ["committed", "incomplete"]

    trips = [
        booking(2 + (n + moved) % SMALL_CREWS, 2 + 10 * moved, 9 + 10 * moved, 1)
        for n in range(SMALL_CREWS)
        for moved in [0, 1, 0, 1]
    ]
    with ThreadPoolExecutor(32) as pool:
        made = [id for id in pool.map(outcome, trips) if id]

    shown = read_all("/bookings")
    assert [each["id"] for each in shown] == sorted(made) and len(made) == SMALL_CREWS
    assert not any(has_warnings(each) for each in shown)
    with ThreadPoolExecutor(32) as pool:
        list(pool.map(lambda id: call("DELETE", f"/bookings/{id}"), made))
    assert call("GET", "/crews/2/entries")["items"] == []


def check_releases_at_once():
    """Each booking is released on eight days, every third is cancelled, and freed days are booked."""
    crews = range(2, 14)
    made = [call("POST", "/bookings", booking(crew, 1, 9, 1))["id"] for crew in crews]

    def send(request):
        try:
            call(*request)
        except urllib.error.HTTPError as refusal:
            if refusal.code == 404:
                assert request[0] == "PATCH" and int(request[1].split("/")[2]) in made[::3]
            else:
                assert refusal.code == 409, refusal
                assert json.load(refusal)["code"] in ["not_earlier", "committed"]

    requests = []
    for crew, id in zip(crews, made):
        requests += [("PATCH", f"/bookings/{id}", {"last_day": day(n)}) for n in range(8, 0, -1)]
        requests.insert(-2, ("POST", "/bookings", booking(crew, 8, 9, 1)))
        if id in made[::3]:
            requests.insert(-4, ("DELETE", f"/bookings/{id}"))
    with ThreadPoolExecutor(32) as pool:
        list(pool.map(send, requests))

    shown = read_all("/bookings")
    released = [(each["id"], each["last_day"]) for each in shown if each["id"] in made]
    assert released == [(id, day(1)) for id in made if id not in made[::3]]
    for crew in crews:
        log = read_all(f"/crews/{crew}/entries")
        assert [(each["booking_id"], each["first_day"], each["last_day"]) for each in log] == [
            (each["id"], each[first], each[last])
            for each in shown
            if each["crew_id"] == crew
            for first, last in [("leaves_on",) * 2, ("first_day", "last_day"), ("home_on",) * 2]
        ]
    for each in shown:
        call("DELETE", f"/bookings/{each['id']}")


def check_longest_trip():
    """Half of the crew works for a year, and the others take over. One stays behind throughout."""
    set_limits(365, 2)
    sql(f"""
      insert into entry (crew_id, firefighter_id, activity, first_day, last_day)
        select 1, id, 'rest', date '{START}', date '{START}' + 300
        from generate_series(2, {SIZE}, 2) id;
      insert into entry (crew_id, firefighter_id, activity, first_day, last_day)
        values (1, 1, 'travel', '{day(-365)}', '{day(-1)}');
    """)
    id = timed("the longest trip", "POST", "/bookings", booking(1, 14, 378, 14))["id"]
    rests = [each for each in read_all("/crews/1/entries") if each.get("booking_id")][3:]
    assert len(rests) == SIZE
    assert (rests[0]["first_day"], rests[0]["last_day"]) == (day(0), day(392))
    assert not has_warnings(call("GET", f"/bookings/{id}"))
    set_limits(14, 2)
    assert len(timed("its warnings", "GET", f"/bookings/{id}")["over_limit"]) == SIZE - 1

    # Their rests are weighed against duty on the latest day, for which the first to go need one.
    sql("""
      insert into entry (crew_id, activity, first_day, last_day)
        values (1, 'travel', '2099-12-31', '2099-12-31')
    """)
    assert release("releasing it", id, 14)["home_on"] == day(28)
    rests = [each for each in read_all("/crews/1/entries") if each.get("booking_id")][3:]
    later = [(each["first_day"], each["last_day"]) for each in rests if each["last_day"] > day(28)]
    assert later == [(day(365), day(366))] * (SIZE // 2 - 1)
    call("DELETE", f"/bookings/{id}")


def check_most_rests():
    """In every four days, each person works, is free, has duty of their own and rests."""
    set_limits(1, 1)
    sql(f"""
      delete from entry;
      insert into entry (crew_id, firefighter_id, activity, first_day, last_day)
        select 1, id, activity, date '{START}' + n, date '{START}' + n
        from generate_series(1, {SIZE}) id, generate_series(-1, 368) n,
          (values ('travel', 2), ('rest', 3)) part (activity, turn)
        where (n + 4 + id) % 4 = turn
    """)
    booked = timed("a rest every four days", "POST", "/bookings", booking(1, 0, 364, 0))
    assert len(booked["rests_needed"]) == 365 * SIZE // 4
    assert not has_warnings(timed("their warnings", "GET", f"/bookings/{booked['id']}"))
    assert not has_warnings(release("releasing them a day early", booked["id"], 363))
    assert not has_warnings(release("and then after six months", booked["id"], 180))
    timed("cancelling them", "DELETE", f"/bookings/{booked['id']}")


def check_full_page():
    """The first booking has to look as far ahead as duty on the latest day."""
    set_limits(365, 2)
    sql("""
      delete from entry;
      insert into entry (crew_id, activity, first_day, last_day)
        values (1, 'travel', '2099-12-31', '2099-12-31')
    """)
    timed("duty on the latest day", "POST", "/bookings", booking(1, 0, 0, 0))
    sql(f"""
      with added as (
        insert into booking (crew_id, incident, first_day, last_day, days_out, days_home)
          select 1, 'A fire', date '{START}' + n, date '{START}' + n, 0, 0
          from generate_series(1, 99) n
        returning *)
      insert into entry (booking_id, crew_id, activity, incident, first_day, last_day)
        select id, crew_id, 'assignment', incident, first_day, last_day from added
    """)
    page = timed("a page of the largest crew's bookings", "GET", "/bookings")["items"]
    assert len(page) == 100 and not any(has_warnings(each) for each in page)


def check():
    fill_database()
    check_dispatchers_at_once()
    check_releases_at_once()
    check_longest_trip()
    check_most_rests()
    check_full_page()


with_server(check)
