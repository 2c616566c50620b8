#!/usr/bin/env python3
"""Runs the built program on the largest crews, with rests needed far ahead, and very often."""
from harness import START, add_crews, add_firefighters, day, fill_crews, proposal, set_limits, sql
from harness import timed, with_server

# This is a whole batch of a search.
CREWS, SIZE = 25, 200


def check():
    set_limits(14, 2)
    add_crews(CREWS)
    add_firefighters(CREWS * SIZE)
    fill_crews(SIZE)
    sql("""
      insert into entry (crew_id, activity, first_day, last_day)
        select id, 'travel', '2099-12-31', '2099-12-31' from crew
    """)
    offered = timed("duty on the latest day", "POST", "/offers", proposal(1, 12, 1))["offered"]
    assert len(offered) == CREWS
    for offer in offered:
        rests = [(each["first_day"], each["over_limit_on"]) for each in offer["rests_needed"]]
        assert rests == [(day(14), "2099-12-31")] * SIZE

    # In every four days, each person in two crews works, is free, has duty of their own and rests.
    set_limits(1, 1)
    sql(f"""
      delete from entry;
      insert into entry (crew_id, firefighter_id, activity, first_day, last_day)
        select crew_id, firefighter_id, activity, date '{START}' + n, date '{START}' + n
        from membership, (values ('travel', 2), ('rest', 3)) part (activity, turn),
          generate_series(-1, 368) n
        where (n + 4 + firefighter_id) % 4 = turn and crew_id <= 2
    """)
    offered = timed("a rest every four days", "POST", "/offers", proposal(0, 364, 0))["offered"]
    assert len(offered) == 2
    for offer in offered:
        rests = [(each["first_day"], each["over_limit_on"]) for each in offer["rests_needed"]]
        assert rests == [(day(n + 1), day(n + 2)) for n in range(365) for _ in range(SIZE // 4)]


with_server(check)
