#!/usr/bin/env python3
"""Runs the built program on crews of the largest type: 200 people, with 100 qualifications each."""
from harness import add_crews, add_firefighters, day, fill_crews, proposal, set_limits, sql, timed
from harness import with_server

# This is a whole page of forecasts, and a whole batch of a search.
CREWS, SIZE = 25, 200
CODES = [f"QUALIFICATION{n:03}" for n in range(100)]


def fill_database():
    """Each crew needs half of its people. The other half bring nine days of duty."""
    add_crews(CREWS, min_size=SIZE // 2, required={code: SIZE // 2 for code in CODES[50:]})
    add_firefighters(CREWS * SIZE, CODES, valid_through="2099-12-31")
    fill_crews(SIZE)
    sql(f"""
      insert into entry (crew_id, firefighter_id, activity, first_day, last_day)
        select crew_id, firefighter_id, 'travel', '{day(-9)}', '{day(-1)}'
        from membership where firefighter_id % 2 = 1
    """)


def check():
    fill_database()
    for limit in [14, 365]:
        set_limits(limit, 2)
        page = timed(f"forecasts, limit {limit}", "GET", f"/forecasts?from={day(0)}")["items"]
        assert [each["complete_days"] for each in page] == [limit] * CREWS
        for each in page:
            assert len(each["shortages"]) == 51
            essential = [one["is_essential"] for one in each["replacements"]]
            assert essential == [False] * (SIZE // 2) + [True] * (SIZE // 2)

        fits = timed("a trip that just fits", "POST", "/offers", proposal(2, limit - 3, 2))
        assert [len(offer["replacements"]) for offer in fits["offered"]] == [SIZE // 2] * CREWS

        longest = timed("the longest trip", "POST", "/offers", proposal(14, 378, 14))
        short_from = [each["shortages"][0]["from"] for each in longest["unable"]]
        assert short_from == [day(limit - 14)] * CREWS


with_server(check)
