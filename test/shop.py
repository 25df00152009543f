"""What the scripts share: starting the built program, and calling it."""
import contextlib
import json
import os
import subprocess
import time
import urllib.error
import urllib.request
import uuid

ADMIN = "the-admin-token-for-scripts"
PORT = int(os.environ["PORT"])


def call(token, method, path, body=None, port=PORT):
    """Returns the reply's status and its JSON."""
    request = urllib.request.Request(
        f"http://127.0.0.1:{port}{path}",
        method=method,
        data=None if body is None else json.dumps(body).encode(),
        headers={
            "authorization": f"Bearer {token}",
            "content-type": "application/json",
            "idempotency-key": str(uuid.uuid4()),
        },
    )
    try:
        with urllib.request.urlopen(request, timeout=60) as reply:
            return reply.status, json.loads(reply.read() or "null")
    except urllib.error.HTTPError as refusal:
        return refusal.code, refusal.read().decode()


def ok(token, method, path, body=None, port=PORT):
    status, reply = call(token, method, path, body, port)
    assert 200 <= status < 300, (method, path, status, reply)
    return reply


def add(token, path, **body):
    return ok(token, "POST", path, body)["id"]


def items(token, path):
    """Returns all the pages of a list."""
    page = ok(token, "GET", path)
    found = page["items"]
    while page.get("next"):
        page = ok(token, "GET", f"{path}{'&' if '?' in path else '?'}after={page['next']}")
        found += page["items"]
    return found


def account(role):
    id = add(ADMIN, "/accounts", name=role, role=role)
    return ok(ADMIN, "POST", f"/accounts/{id}/token")["token"]


def new_edition(work, printings=1):
    """Returns the edition and its printings."""
    id = add(ADMIN, f"/works/{work}/editions", name="Edition")
    return id, [add(ADMIN, f"/editions/{id}/printings", name="Printing") for _ in range(printings)]


def new_work(editions=1, printings_each=1):
    """Returns the work, its editions, and all their printings, edition by edition."""
    work = add(ADMIN, "/works", title="Aeneid")
    added = [new_edition(work, printings_each) for _ in range(editions)]
    return work, [id for id, _ in added], [id for _, printings in added for id in printings]


def group(organizer, size, name="Member"):
    id = add(organizer, "/groups", name="Circle")
    for _ in range(size):
        add(organizer, f"/groups/{id}/members", name=name)
    return id


@contextlib.contextmanager
def timed(what):
    began = time.monotonic()
    yield
    print(f"{what}: {time.monotonic() - began:.2f} s")


@contextlib.contextmanager
def server(port=PORT):
    with open(f"server-{port}.log", "w") as log:
        settings = {**os.environ, "PORT": str(port), "ADMIN_TOKEN": ADMIN}
        process = subprocess.Popen([os.environ["PROGRAM"]], env=settings, stdout=log, stderr=log)
    try:
        for _ in range(600):
            assert process.poll() is None, open(log.name).read()
            with contextlib.suppress(OSError):
                if call(ADMIN, "GET", "/works", port=port)[0] == 200:
                    break
            time.sleep(0.1)
        yield
    finally:
        process.terminate()
        process.wait()
