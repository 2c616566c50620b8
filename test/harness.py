"""What the scripts share: starting the built program, calling it, and filling its database."""
import datetime, json, os, subprocess, time, urllib.request

TOKEN = "the admin token for scripts"
START = datetime.datetime.now(datetime.timezone.utc).date() + datetime.timedelta(20)


def day(offset):
    return str(START + datetime.timedelta(offset))


def call(method, path, body=None, token=TOKEN):
    request = urllib.request.Request(
        os.environ["URL"] + path,
        method=method,
        data=None if body is None else json.dumps(body).encode(),
        headers={"authorization": f"Bearer {token}", "content-type": "application/json"},
    )
    with urllib.request.urlopen(request, timeout=60) as reply:
        return json.loads(reply.read() or "null")


def timed(title, *request):
    began = time.monotonic()
    reply = call(*request)
    print(f"{title}: {time.monotonic() - began:.2f} s")
    return reply


def wait_until_up():
    for _ in range(300):
        try:
            return urllib.request.urlopen(os.environ["URL"] + "/healthz", timeout=5)
        except OSError:
            time.sleep(0.1)
    raise SystemExit("the server didn't start")


def proposal(first, last, travel):
    return {
        "first_day": day(first),
        "last_day": day(last),
        "travel": {"days_out": travel, "days_home": travel},
    }


def sql(statements):
    subprocess.run(["psql", "-q", os.environ["DATABASE_URL"], "-c", statements], check=True)


def with_server(check):
    server = subprocess.Popen([os.environ["PROGRAM"]], env={**os.environ, "ADMIN_TOKEN": TOKEN})
    try:
        wait_until_up()
        check()
    finally:
        server.terminate()
        server.wait()
