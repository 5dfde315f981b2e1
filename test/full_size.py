#!/usr/bin/env python3
"""Runs two copies of the built server on one database, with racing crews and the largest book."""
import json
import os
import subprocess
import time
import urllib.error
import urllib.request
from concurrent.futures import ThreadPoolExecutor
from functools import partial

OWNER = "the-owners-token-for-this-script"
PORTS = [int(os.environ["PORT"]), int(os.environ["PORT"]) + 1]
MAX_PRICE = 10_000_000


def call(token, path, body=None, server=0):
    request = urllib.request.Request(
        f"http://127.0.0.1:{PORTS[server]}{path}",
        data=None if body is None else json.dumps(body, separators=(",", ":")).encode(),
        headers={"Authorization": f"Bearer {token}", "Content-Type": "application/json"},
    )
    try:
        with urllib.request.urlopen(request, timeout=60) as reply:
            return json.load(reply)
    except urllib.error.HTTPError as error:
        raise AssertionError(f"{path}: {error.code} {error.read()}") from None


def wait_until_ready(server):
    for _ in range(600):
        try:
            return call(OWNER, "/accounts", server=server)
        except OSError:
            time.sleep(0.1)
    raise AssertionError("the server didn't start")


def timed(what, action):
    start = time.monotonic()
    result = action()
    print(f"{what}: {time.monotonic() - start:.3f} s")
    return result


def new_job(incident, tasks):
    """Orders tasks from a new crew, and returns a function that claims some of them."""
    crew_id = call(OWNER, "/accounts", {"name": "crew", "role": "crew"})["id"]
    token = call(OWNER, f"/accounts/{crew_id}/token", {})["token"]
    order = {"shelter": "S-1", "incident": incident, "crew_id": crew_id, "tasks": tasks}
    order_id = call(OWNER, "/work-orders", order)["id"]

    def claim(done, server=0):
        return call(token, "/claims", {"work_order_id": order_id, "tasks": done}, server)

    return claim


def reject(claim_id, server=0):
    return call(OWNER, "/rejections", {"claim_id": claim_id, "reason": "r" * 500}, server)


def check_total(incident, expected):
    [found] = call(OWNER, f"/incidents?incident={incident}")["items"]
    report = call(OWNER, f"/incidents/{found['id']}")
    reduced = sum(reduction["amount"] for reduction in report["reductions"])
    paid = sum(balance["amount"] for balance in report["paid"])
    assert paid == report["payable"] == report["claimed"] - reduced == expected, (paid, expected)
    return report


def first_crews_slip(incident):
    [found] = call(OWNER, f"/incidents?incident={incident}")["items"]
    crew_id = call(OWNER, f"/work-orders?incident_id={found['id']}")["items"][0]["crew_id"]
    slip = call(OWNER, f"/incidents/{found['id']}/slips/{crew_id}")
    reduced = sum(reduction["amount"] for reduction in slip["reductions"])
    assert slip["claimed"] - reduced + slip["adjustment"] == slip["paid"]
    return slip


def racing_crews():
    call(OWNER, "/price-books", {"tasks": [
        {"code": "sweep", "name": "Sweep up", "price": 25},
        {"code": "seals", "name": "Fit seals", "price": 40},
        {"code": "glass", "name": "Replace glass", "price": 180, "includes": ["sweep", "seals"]},
    ]})
    incidents = [f"RACE-{number}" for number in range(10)]
    parts = ["sweep", "seals", "glass"] * 10
    jobs = [(new_job(incident, [task]), task) for incident in incidents for task in parts]

    def send(at):
        claim, task = jobs[at]
        claim([task], server=at % 2)

    with ThreadPoolExecutor(32) as pool:
        timed(f"{len(jobs)} racing claims", lambda: list(pool.map(send, range(len(jobs)))))
    for incident in incidents:
        check_total(incident, 180)


def largest_book():
    """Each of 100 main tasks includes 50 parts and excludes 50, and so do the 900 parts in turn."""
    codes = [f"task-{number:08}" for number in range(1000)]
    mains = codes[:100]
    tasks = []
    for at, code in enumerate(codes):
        later = codes[max(at + 1, len(mains)):]
        links = {"includes": later[:50], "excludes": later[50:100]}
        tasks.append({"code": code, "name": "n" * 200, "price": MAX_PRICE, **links})
    combinations = [
        {"code": f"rate-{at}", "name": "rate", "price": MAX_PRICE, "tasks": (mains * 3)[at:at + 50]}
        for at in range(200)
    ]
    book = {"tasks": tasks, "combinations": combinations}
    timed("publish the largest book", lambda: call(OWNER, "/price-books", book))
    assert timed("read it", lambda: call(OWNER, "/price-books/current"))["tasks"] == tasks

    claim = timed("order from it", lambda: new_job("LARGE", mains))
    parts_first = [codes[at:at + 100] for at in range(900, -1, -100)]
    timed("claim all of it in 10 parts", lambda: [claim(part) for part in parts_first])
    report = timed("show its statement", lambda: check_total("LARGE", 2 * MAX_PRICE))
    assert report["ordered"] == 2 * MAX_PRICE
    slip = timed("show its slip", lambda: first_crews_slip("LARGE"))
    assert (slip["reductions"], slip["adjustment"]) == (report["reductions"], 0)
    return mains


def busy_incident(mains):
    """Every route that loads the largest book has to succeed, however often it loses a race."""
    crews = [new_job("BUSY", mains) for _ in range(16)]
    [incident] = call(OWNER, "/incidents?incident=BUSY")["items"]
    work = []
    for at in range(10):
        work += [partial(claim, mains[at::10]) for claim in crews]
        work += [partial(new_job, f"BUSY-{at}", mains)] * 3
        work += [partial(call, OWNER, f"/incidents/{incident['id']}")]
        work += [partial(first_crews_slip, "BUSY")]
        work += [partial(call, OWNER, "/price-books/current")]
    with ThreadPoolExecutor(len(crews)) as pool:
        timed(f"{len(work)} busy requests", lambda: list(pool.map(lambda send: send(), work)))
    check_total("BUSY", 2 * MAX_PRICE)


def long_incident(mains):
    """Nine in ten of its 1,000 claims add a task, so a rejection prices all of the book each time."""
    first = new_job("LONG", mains)(mains[:1])["id"]

    # These are for 100 parts each, and all are included in the first claim's task.
    subprocess.run(["psql", "-q", os.environ["DATABASE_URL"], "-c", f"""
        insert into claim (incident_id, work_order_id, crew_id, tasks, due, payable)
        select incident_id, work_order_id, crew_id, array(
          select 'task-' || lpad(least(greatest(newest - back, 100), 999)::text, 8, '0')
          from generate_series(0, 99) as back), 0, payable
        from claim, generate_series(100, 1097) as newest where id = {first} order by newest
        """], check=True)
    claim = new_job("LONG", mains)
    last = timed("claim for the 1,000th time", lambda: claim(mains))["id"]

    outcome = timed("reject that claim", lambda: reject(last))
    assert [payment["amount"] for payment in outcome["payments"]] == [-MAX_PRICE]
    assert timed("show its statement", lambda: check_total("LONG", MAX_PRICE))["rejected"] == 100 * MAX_PRICE

    # A rejection takes longer than a claim, and mustn't lose every race to one.
    crews = [new_job("LONG", mains) for _ in range(4)]
    with ThreadPoolExecutor(len(crews) + 2) as pool:
        rejections = [pool.submit(reject, first + 1 + server, server) for server in range(2)]

        def keep_claiming(claim):
            claim(mains)
            while not all(rejection.done() for rejection in rejections):
                claim(mains)

        timed("reject two more while crews claim", lambda: list(pool.map(keep_claiming, crews)))
    assert [rejection.result()["payments"] for rejection in rejections] == [[], []]
    check_total("LONG", 2 * MAX_PRICE)

    slip = timed("show the slip for 999 claims", lambda: first_crews_slip("LONG"))
    assert (slip["claimed"], slip["rejected"]) == (99_601 * MAX_PRICE, 200 * MAX_PRICE)


def many_crews():
    """A claim takes back the pay of a crew for each task, and the next one pays them all again."""
    parts = [f"part-{number}" for number in range(978)]
    groups = [f"group-{number}" for number in range(20)]
    tasks = [{"code": code, "name": "part", "price": MAX_PRICE} for code in parts]
    for at, code in enumerate(groups):
        tasks.append({"code": code, "name": "group", "price": 0, "excludes": parts[at::20]})
    tasks.append({"code": "board", "name": "board", "price": 30, "includes": groups})
    tasks.append({"code": "ply", "name": "ply", "price": 40, "excludes": ["board"]})
    call(OWNER, "/price-books", {"tasks": tasks})

    timed(f"{len(parts)} crews claim", lambda: [new_job("MANY", [part])([part]) for part in parts])
    board, ply = new_job("MANY", ["board"]), new_job("MANY", ["ply"])
    assert timed("all of them pay back", lambda: board(["board"]))["due"] == 0
    receipt = timed("all of them are paid again", lambda: ply(["ply"]))
    assert receipt["due"] == 40
    report = check_total("MANY", len(parts) * MAX_PRICE + 40)
    assert [crew["amount"] for crew in report["paid"]] == [MAX_PRICE] * len(parts) + [40]

    outcome = timed("a rejection takes it all back", lambda: reject(receipt["id"]))
    assert len(outcome["payments"]) == len(parts) + 1
    check_total("MANY", 30)


servers = []
try:
    for server, port in enumerate(PORTS):
        settings = {**os.environ, "PORT": str(port), "ADMIN_TOKEN": OWNER}
        servers.append(subprocess.Popen([os.environ["PROGRAM"]], env=settings))
        wait_until_ready(server)
    racing_crews()
    mains = largest_book()
    busy_incident(mains)
    long_incident(mains)
    many_crews()
finally:
    for process in servers:
        process.terminate()
    for process in servers:
        process.wait()
