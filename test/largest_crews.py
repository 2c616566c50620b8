#!/usr/bin/env python3
"""Runs the built program on crews of the largest type: 200 people, with 100 qualifications each."""
import json
from harness import START, call, day, proposal, sql, timed, with_server

# This is a whole page of forecasts, and a whole batch of a search.
CREWS, SIZE = 25, 200
CODES = [f"QUALIFICATION{n:03}" for n in range(100)]


def fill_database():
    """Each crew needs half of its people. The other half bring nine days of duty."""
    required = {code: SIZE // 2 for code in CODES[50:]}
    call("POST", "/crew-types", {"name": "Largest", "min_size": SIZE // 2, "required": required})
    call("POST", "/accounts", {"name": "Lee", "role": "leader"})
    held = json.dumps([{"code": code, "valid_through": "2099-12-31"} for code in CODES])
    sql(f"""
      insert into crew (name, crew_type_id, leader_id)
        select 'Crew ' || n, 1, 2 from generate_series(1, {CREWS}) n;
      insert into firefighter (name, qualifications)
        select 'Firefighter ' || n, '{held}' from generate_series(1, {CREWS * SIZE}) n;
      insert into membership (crew_id, firefighter_id, first_day)
        select 1 + (id - 1) / {SIZE}, id, date '{START}' - 30 from firefighter;
      insert into entry (crew_id, firefighter_id, activity, first_day, last_day)
        select crew_id, firefighter_id, 'travel', '{day(-9)}', '{day(-1)}'
        from membership where firefighter_id % 2 = 1
    """)


def check():
    fill_database()
    for limit in [14, 365]:
        call("PUT", "/limits", {"max_duty_days": limit, "rest_days": 2})
        page = timed(f"forecasts, limit {limit}", "GET", f"/forecasts?from={day(0)}")["items"]
        assert [each["complete_days"] for each in page] == [limit] * CREWS
        for each in page:
            assert len(each["shortages"]) == 51
            essential = [one["is_essential"] for one in each["replacements"]]
            assert essential == [False] * (SIZE // 2) + [True] * (SIZE // 2)

        fits = timed("a trip that just fits", "POST", "/offers", proposal(2, limit - 3, 2))
        assert [len(offer["replacements"]) for offer in fits["offered"]] == [SIZE // 2] * CREWS

        longest = timed("the longest trip", "POST", "/offers", proposal(14, 378, 14))
        short_from = [each["shortages"][0]["from"] for each in longest["unable"]]
        assert short_from == [day(limit - 14)] * CREWS


with_server(check)
