"""What the scripts share: two copies of the built server on one database, and calls to them."""
import json
import os
import subprocess
import time
import urllib.error
import urllib.request
from contextlib import contextmanager

OWNER = "the-owners-token-for-this-script"
PORTS = [int(os.environ["PORT"]), int(os.environ["PORT"]) + 1]
MAX_PRICE = 10_000_000


def call(token, path, body=None, server=0):
    request = urllib.request.Request(
        f"http://127.0.0.1:{PORTS[server]}{path}",
        data=None if body is None else json.dumps(body, separators=(",", ":")).encode(),
        headers={"Authorization": f"Bearer {token}", "Content-Type": "application/json"},
    )
    try:
        with urllib.request.urlopen(request, timeout=60) as reply:
            return json.load(reply)
    except urllib.error.HTTPError as error:
        raise AssertionError(f"{path}: {error.code} {error.read()}") from None


def wait_until_ready(server):
    for _ in range(600):
        try:
            return call(OWNER, "/accounts", server=server)
        except OSError:
            time.sleep(0.1)
    raise AssertionError("the server didn't start")


def timed(what, action):
    start = time.monotonic()
    result = action()
    print(f"{what}: {time.monotonic() - start:.3f} s")
    return result


def new_job(incident, tasks):
    """Orders tasks from a new crew, and returns a function that claims some of them."""
    crew_id = call(OWNER, "/accounts", {"name": "crew", "role": "crew"})["id"]
    token = call(OWNER, f"/accounts/{crew_id}/token", {})["token"]
    order = {"shelter": "S-1", "incident": incident, "crew_id": crew_id, "tasks": tasks}
    order_id = call(OWNER, "/work-orders", order)["id"]

    def claim(done, server=0):
        return call(token, "/claims", {"work_order_id": order_id, "tasks": done}, server)

    return claim


def reject(claim_id, server=0):
    return call(OWNER, "/rejections", {"claim_id": claim_id, "reason": "r" * 500}, server)


def check_total(incident, expected):
    [found] = call(OWNER, f"/incidents?incident={incident}")["items"]
    report = call(OWNER, f"/incidents/{found['id']}")
    reduced = sum(reduction["amount"] for reduction in report["reductions"])
    paid = sum(balance["amount"] for balance in report["paid"])
    assert paid == report["payable"] == report["claimed"] - reduced == expected, (paid, expected)
    return report


@contextmanager
def two_servers():
    servers = []
    try:
        for server, port in enumerate(PORTS):
            settings = {**os.environ, "PORT": str(port), "ADMIN_TOKEN": OWNER}
            servers.append(subprocess.Popen([os.environ["PROGRAM"]], env=settings))
            wait_until_ready(server)
        yield
    finally:
        for process in servers:
            process.terminate()
        for process in servers:
            process.wait()
