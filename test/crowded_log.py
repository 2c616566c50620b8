#!/usr/bin/env python3
"""One crew's log, however repetitive, mustn't stop the search that every dispatcher depends on."""
from harness import START, add_crews, add_firefighters, call, day, proposal, set_limits, sql, timed
from harness import with_server


def expect_answers(title):
    offered = timed(f"offers, {title}", "POST", "/offers", proposal(1, 10, 1))["offered"]
    assert [offer["name"] for offer in offered] == ["Crew 2"]
    page = timed(f"forecasts, {title}", "GET", f"/forecasts?from={day(0)}")["items"]
    assert [each["complete_days"] for each in page] == [0, 14]
    assert call("GET", f"/firefighters/1/duty?through={day(0)}")["duty_days"] == 365


def repeat_entry(times):
    sql(f"""
      insert into entry (crew_id, activity, first_day, last_day)
        select 1, 'travel', date '{day(-365)}' + n % 100, date '{day(-1)}' - n % 101
        from generate_series(0, {times - 1}) n
    """)


def check():
    set_limits(14, 2)
    leader = add_crews(2, min_size=20)
    add_firefighters(40)

    # The first crew has a membership for each person and day.
    sql(f"""
      insert into membership (crew_id, firefighter_id, first_day, last_day)
        select 1, id, date '{START}' + n, date '{START}' + n
        from generate_series(1, 20) id, generate_series(-365, 20) n;
      insert into membership (crew_id, firefighter_id, first_day)
        select 2, id, '{START}' from generate_series(21, 40) id
    """)

    repeat_entry(100)
    expect_answers("100 overlapping entries")

    # A client that's stuck in a loop could send this many in a few minutes.
    repeat_entry(100_000)
    expect_answers("100,000 more")

    # A page of that crew's bookings reads its log once.
    sql(f"""
      with added as (
        insert into booking (crew_id, incident, first_day, last_day, days_out, days_home)
          select 1, 'A fire', date '{START}' + n, date '{START}' + n, 0, 0
          from generate_series(0, 99) n
        returning *)
      insert into entry (booking_id, crew_id, activity, incident, first_day, last_day)
        select id, crew_id, 'assignment', incident, first_day, last_day from added
    """)
    page = timed("bookings", "GET", "/bookings")["items"]
    assert [len(each["over_limit"]) for each in page] == [20] * 21 + [0] * 79

    # Each of them is then due elsewhere, by any of 100,000 entries.
    sql("update entry set last_day = last_day + 200 where booking_id is null")
    page = timed("bookings that are all committed", "GET", "/bookings")["items"]
    assert [each["committed_on"] for each in page] == [day(n) for n in range(100)]
    sql("update entry set last_day = last_day - 200 where booking_id is null")
    sql("delete from entry where booking_id is not null; delete from booking")

    # Each of one person's entries has to be compared with their hundreds of other memberships.
    sql("update entry set firefighter_id = 1")
    joins = {"firefighter_id": 1, "first_day": day(-400), "last_day": day(-400)}
    membership = call("POST", "/crews/1/memberships", joins)["id"]
    timed("deleting a membership", "DELETE", f"/crews/1/memberships/{membership}", None, leader)
    timed("deleting an entry", "DELETE", "/crews/1/entries/1", None, leader)


with_server(check)
