"""What the scripts share: starting the built program, calling it, and filling its database."""
import datetime, itertools, json, os, subprocess, time, urllib.request

TOKEN = "the admin token for scripts"

# The scripts run on the real clock, and their trips leave on day 0 or later. Day 0 is well ahead so
# that none of those is `too_late`, even in another time zone or if a run crosses midnight. Any gap
# of a few days would do, but scripts that write past days count on today being day -20.
START = datetime.datetime.now(datetime.timezone.utc).date() + datetime.timedelta(20)


def day(offset):
    return str(START + datetime.timedelta(offset))


def call(method, path, body=None, token=TOKEN):
    request = urllib.request.Request(
        os.environ["URL"] + path,
        method=method,
        data=None if body is None else json.dumps(body).encode(),
        headers={"authorization": f"Bearer {token}", "content-type": "application/json"},
    )
    with urllib.request.urlopen(request, timeout=60) as reply:
        return json.loads(reply.read() or "null")


def timed(title, *request):
    began = time.monotonic()
    reply = call(*request)
    print(f"{title}: {time.monotonic() - began:.2f} s")
    return reply


def wait_until_up():
    for _ in range(300):
        try:
            return urllib.request.urlopen(os.environ["URL"] + "/healthz", timeout=5)
        except OSError:
            time.sleep(0.1)
    raise SystemExit("the server didn't start")


def proposal(first, last, travel):
    return {
        "first_day": day(first),
        "last_day": day(last),
        "travel": {"days_out": travel, "days_home": travel},
    }


def sql(statements):
    subprocess.run(["psql", "-q", os.environ["DATABASE_URL"], "-c", statements], check=True)


def set_limits(max_duty_days, rest_days):
    call("PUT", "/limits", {"max_duty_days": max_duty_days, "rest_days": rest_days})


type_ids, crew_ids = itertools.count(1), itertools.count(1)


def add_crews(count, min_size=1, required=None):
    """Adds crews that share a new type and a new leader, and returns that leader's token.

    Crews and types are numbered from 1 as they're added, and named as in "Crew 1" and "Type 1".
    """
    type_id = next(type_ids)
    crew_type = {"name": f"Type {type_id}", "min_size": min_size, "required": required or {}}
    assert call("POST", "/crew-types", crew_type)["id"] == type_id
    leader = call("POST", "/accounts", {"name": "Lee", "role": "leader"})["id"]
    for id in itertools.islice(crew_ids, count):
        crew = {"name": f"Crew {id}", "crew_type_id": type_id, "leader_id": leader}
        assert call("POST", "/crews", crew)["id"] == id
    return call("POST", f"/accounts/{leader}/token")["token"]


def add_firefighters(count, codes=(), valid_through=None):
    """Adds people who each hold all of the codes. They're numbered from 1 as they're added."""
    lapse = {"valid_through": valid_through} if valid_through else {}
    held = json.dumps([{"code": code, **lapse} for code in codes])
    sql(f"""
      insert into firefighter (name, qualifications)
        select 'Firefighter ' || n, '{held}' from generate_series(1, {count}) n
    """)


def fill_crews(size):
    """From day -30, the first `size` firefighters are in crew 1, the next in crew 2, and so on."""
    sql(f"""
      insert into membership (crew_id, firefighter_id, first_day)
        select 1 + (id - 1) / {size}, id, '{day(-30)}' from firefighter
    """)


def with_server(check):
    server = subprocess.Popen([os.environ["PROGRAM"]], env={**os.environ, "ADMIN_TOKEN": TOKEN})
    try:
        wait_until_up()
        check()
    finally:
        server.terminate()
        server.wait()
