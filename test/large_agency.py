#!/usr/bin/env python3
"""Runs the built program on a large agency: 500 crews of 20, with three seasons of records."""
from concurrent.futures import ThreadPoolExecutor
from harness import START, add_crews, add_firefighters, call, day, proposal, set_limits, sql, timed
from harness import with_server

CREWS, SIZE = 500, 20


def fill_records():
    """Every crew ends a full rest on day -7. The odd ones then work days -6 to -1."""
    sql(f"""
      insert into membership (crew_id, firefighter_id, first_day, last_day)
        select 1 + (id + season) % {CREWS}, id, date '{START}' - 365 * season - 300,
          case when season > 0 then date '{START}' - 365 * season + 64 end
        from firefighter, generate_series(0, 2) season;
      insert into entry (crew_id, activity, incident, first_day, last_day)
        select id, activity, 'A fire', date '{START}' - 7 - 18 * tour - begins,
          date '{START}' - 7 - 18 * tour - ends
        from crew, generate_series(0, 55) tour, (values
          ('travel', 15, 15), ('assignment', 14, 3), ('travel', 2, 2), ('rest', 1, 0)
        ) part (activity, begins, ends);
      insert into entry (crew_id, activity, incident, first_day, last_day)
        select id, 'assignment', 'A fire', '{day(-6)}', '{day(-1)}' from crew where id % 2 = 1;
      analyze
    """)


def check():
    set_limits(14, 2)
    leader = add_crews(CREWS, min_size=18, required={"CRWB": 1, "EMT": 2, "FFT2": 18})
    add_firefighters(CREWS * SIZE, ["FFT2", "CRWB", "EMT"])
    fill_records()

    offered = timed("offers", "POST", "/offers", proposal(1, 10, 1))["offered"]
    assert [offer["crew_id"] for offer in offered] == list(range(2, CREWS + 1, 2))
    page = timed("forecasts", "GET", f"/forecasts?from={day(0)}")["items"]
    assert [each["complete_days"] for each in page[:2]] == [8, 14]

    # Leaders report a past day while dispatchers search.
    def report(crew_id):
        body = {"activity": "travel", "first_day": day(-30), "last_day": day(-30)}
        return call("POST", f"/crews/{crew_id}/entries", body, leader)

    with ThreadPoolExecutor(12) as pool:
        searches = [pool.submit(call, "POST", "/offers", proposal(1, 10, 1)) for _ in range(4)]
        assert len(list(pool.map(report, range(1, 101)))) == 100
        assert all(search.result()["offered"] == offered for search in searches)

    # Dispatchers book every offered crew at once, and then cancel.
    def book(offer):
        body = {"crew_id": offer["crew_id"], "incident": "A fire", **proposal(1, 10, 1)}
        return call("POST", "/bookings", body)["id"]

    with ThreadPoolExecutor(12) as pool:
        made = list(pool.map(book, offered))
        page = timed("bookings", "GET", "/bookings")["items"]
        assert len(page) == 100 and not any(one["over_limit"] or one["shortages"] for one in page)
        list(pool.map(lambda id: call("DELETE", f"/bookings/{id}"), made))

    # The longest trip, under the longest limit.
    set_limits(365, 2)
    assert len(timed("longest trip", "POST", "/offers", proposal(14, 378, 14))["unable"]) == CREWS

    # No rest has ever been long enough, so every record has to be read.
    set_limits(365, 365)
    assert len(timed("whole history", "POST", "/offers", proposal(1, 10, 1))["unable"]) == CREWS

    # The latest day, with a century to look back over.
    latest = {**proposal(0, 0, 1), "first_day": "2099-12-31", "last_day": "2099-12-31"}
    assert len(timed("latest day", "POST", "/offers", latest)["unable"]) == CREWS


with_server(check)
