"""Starts the built program, and talks to it and its database."""
import contextlib
import itertools
import json
import os
import shutil
import subprocess
import sys
import time
import urllib.error
import urllib.request

ADMIN = "the-admin-token-for-this-script"
PSQL = ["psql", "-XqAt", "-v", "ON_ERROR_STOP=1", os.environ["DATABASE_URL"]]

ROWS_READ = """
select (select sum(seq_tup_read) from pg_stat_user_tables)
  + (select sum(idx_tup_read) from pg_stat_user_indexes)
"""

OTHER_SESSIONS = """
select count(*) from pg_stat_activity
where datname = current_database() and backend_type = 'client backend' and pid <> pg_backend_pid()
"""

next_port = None


def wait_until(is_ready):
    for _ in range(1200):
        with contextlib.suppress(OSError):
            if is_ready():
                return
        time.sleep(0.05)
    raise SystemExit("waited for a minute")


def start_copy(port):
    settings = {**os.environ, "ADMIN_TOKEN": ADMIN, "PORT": str(port)}
    with open(f"server-{port}.log", "a") as log:
        return subprocess.Popen([os.environ["PROGRAM"]], env=settings, stdout=log, stderr=log)


@contextlib.contextmanager
def server(copies=1):
    """Runs the program. If there are several copies, each call goes to the next."""
    global next_port
    ports = [int(os.environ["PORT"]) + n for n in range(copies)]
    next_port = itertools.cycle(ports)
    processes = [start_copy(port) for port in ports]
    try:
        for port in ports:
            wait_until(lambda: urllib.request.urlopen(f"http://127.0.0.1:{port}/healthz", timeout=5))
        yield
    finally:
        for process in processes:
            process.terminate()
            process.wait()


def call(method, path, body=None, status=200, token=ADMIN, seconds=60):
    """Returns the reply's JSON. It has to come within `seconds`, with `status` or one of a tuple."""
    request = urllib.request.Request(
        f"http://127.0.0.1:{next(next_port)}{path}",
        # Indenting makes the longest answer as long as a client might.
        data=None if body is None else json.dumps(body, indent=4).encode(),
        headers={"authorization": f"Bearer {token}", "content-type": "application/json"},
        method=method,
    )
    began = time.monotonic()
    try:
        reply = urllib.request.urlopen(request, timeout=seconds)
    except urllib.error.HTTPError as refusal:
        reply = refusal
    text = reply.read()
    taken = time.monotonic() - began
    if taken > 0.1:
        print(f"{taken:6.2f} s  {method} {path}", flush=True)

    statuses = status if isinstance(status, tuple) else (status,)
    assert reply.status in statuses, (method, path, reply.status, text[:300])
    assert taken < seconds, f"{method} {path} took {taken:.1f} s"
    return json.loads(text) if text else None


def new_token(account_id):
    return call("POST", f"/accounts/{account_id}/token", status=201)["token"]


def skip_without_psql():
    if not shutil.which("psql"):
        with open(os.environ["SKIP_FILE"], "w") as reason:
            reason.write("psql isn't installed")
        sys.exit()


def psql(statements):
    return subprocess.run(PSQL, input=statements, encoding="utf-8", stdout=subprocess.PIPE, check=True).stdout


def rows_read():
    """A session's counts are only sure to be in once it has ended, so stop the server first."""
    wait_until(lambda: int(psql(OTHER_SESSIONS)) == 0)
    return int(psql(ROWS_READ))
