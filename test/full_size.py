#!/usr/bin/env python3
"""Runs two copies of the built server on one database, with racing crews and the largest book."""
import os
import subprocess
from concurrent.futures import ThreadPoolExecutor
from functools import partial

from harness import MAX_PRICE, OWNER, call, check_total, new_job, reject, timed, two_servers


def first_crews_slip(incident):
    [found] = call(OWNER, f"/incidents?incident={incident}")["items"]
    crew_id = call(OWNER, f"/work-orders?incident_id={found['id']}")["items"][0]["crew_id"]
    slip = call(OWNER, f"/incidents/{found['id']}/slips/{crew_id}")
    reduced = sum(reduction["amount"] for reduction in slip["reductions"])
    assert slip["claimed"] - reduced + slip["adjustment"] == slip["paid"]
    return slip


def racing_crews():
    call(OWNER, "/price-books", {"tasks": [
        {"code": "sweep", "name": "Sweep up", "price": 25},
        {"code": "seals", "name": "Fit seals", "price": 40},
        {"code": "glass", "name": "Replace glass", "price": 180, "includes": ["sweep", "seals"]},
    ]})
    incidents = [f"RACE-{number}" for number in range(10)]
    parts = ["sweep", "seals", "glass"] * 10
    jobs = [(new_job(incident, [task]), task) for incident in incidents for task in parts]

    def send(at):
        claim, task = jobs[at]
        claim([task], server=at % 2)

    with ThreadPoolExecutor(32) as pool:
        timed(f"{len(jobs)} racing claims", lambda: list(pool.map(send, range(len(jobs)))))
    for incident in incidents:
        check_total(incident, 180)


def largest_book():
    """Each of 100 main tasks includes 50 parts and excludes 50, and so do the 900 parts in turn."""
    codes = [f"task-{number:08}" for number in range(1000)]
    mains = codes[:100]
    tasks = []
    for at, code in enumerate(codes):
        later = codes[max(at + 1, len(mains)):]
        links = {"includes": later[:50], "excludes": later[50:100]}
        tasks.append({"code": code, "name": "n" * 200, "price": MAX_PRICE, **links})
    combinations = [
        {"code": f"rate-{at}", "name": "rate", "price": MAX_PRICE, "tasks": (mains * 3)[at:at + 50]}
        for at in range(200)
    ]
    book = {"tasks": tasks, "combinations": combinations}
    timed("publish the largest book", lambda: call(OWNER, "/price-books", book))
    assert timed("read it", lambda: call(OWNER, "/price-books/current"))["tasks"] == tasks

    claim = timed("order from it", lambda: new_job("LARGE", mains))
    parts_first = [codes[at:at + 100] for at in range(900, -1, -100)]
    timed("claim all of it in 10 parts", lambda: [claim(part) for part in parts_first])
    report = timed("show its statement", lambda: check_total("LARGE", 2 * MAX_PRICE))
    assert report["ordered"] == 2 * MAX_PRICE
    slip = timed("show its slip", lambda: first_crews_slip("LARGE"))
    assert (slip["reductions"], slip["adjustment"]) == (report["reductions"], 0)
    return mains


def busy_incident(mains):
    """Every route that loads the largest book has to succeed, however often it loses a race."""
    crews = [new_job("BUSY", mains) for _ in range(16)]
    [incident] = call(OWNER, "/incidents?incident=BUSY")["items"]
    work = []
    for at in range(10):
        work += [partial(claim, mains[at::10]) for claim in crews]
        work += [partial(new_job, f"BUSY-{at}", mains)] * 3
        work += [partial(call, OWNER, f"/incidents/{incident['id']}")]
        work += [partial(first_crews_slip, "BUSY")]
        work += [partial(call, OWNER, "/price-books/current")]
    with ThreadPoolExecutor(len(crews)) as pool:
        timed(f"{len(work)} busy requests", lambda: list(pool.map(lambda send: send(), work)))
    check_total("BUSY", 2 * MAX_PRICE)


def long_incident(mains):
    """Its 1,000 claims have 100 tasks each, and nine in ten of them add a new one."""
    first = new_job("LONG", mains)(mains[:1])["id"]

    # These are for 100 parts each, and all are included in the first claim's task.
    subprocess.run(["psql", "-q", os.environ["DATABASE_URL"], "-c", f"""
        insert into claim (incident_id, work_order_id, crew_id, tasks, due, payable)
        select incident_id, work_order_id, crew_id, array(
          select 'task-' || lpad(least(greatest(newest - back, 100), 999)::text, 8, '0')
          from generate_series(0, 99) as back), 0, payable
        from claim, generate_series(100, 1097) as newest where id = {first} order by newest
        """], check=True)
    claim = new_job("LONG", mains)
    last = timed("claim for the 1,000th time", lambda: claim(mains))["id"]

    outcome = timed("reject that claim", lambda: reject(last))
    assert [payment["amount"] for payment in outcome["payments"]] == [-MAX_PRICE]
    assert timed("show its statement", lambda: check_total("LONG", MAX_PRICE))["rejected"] == 100 * MAX_PRICE

    # A rejection takes longer than a claim, and mustn't lose every race to one.
    crews = [new_job("LONG", mains) for _ in range(4)]
    with ThreadPoolExecutor(len(crews) + 2) as pool:
        rejections = [pool.submit(reject, first + 1 + server, server) for server in range(2)]

        def keep_claiming(claim):
            claim(mains)
            while not all(rejection.done() for rejection in rejections):
                claim(mains)

        timed("reject two more while crews claim", lambda: list(pool.map(keep_claiming, crews)))
    assert [rejection.result()["payments"] for rejection in rejections] == [[], []]
    check_total("LONG", 2 * MAX_PRICE)

    slip = timed("show the slip for 999 claims", lambda: first_crews_slip("LONG"))
    assert (slip["claimed"], slip["rejected"]) == (99_601 * MAX_PRICE, 200 * MAX_PRICE)


def deepest_book():
    """Each task includes the next 50. Claimed from the inside out, each takes from the one above."""
    codes = [f"layer-{number:028}" for number in range(999)]
    tasks = [
        {"code": code, "name": "layer", "price": 999 - at, "includes": codes[at + 1:at + 51]}
        for at, code in enumerate(codes)
    ]
    board = {"code": "board", "name": "board", "price": 30, "excludes": codes[:1]}
    call(OWNER, "/price-books", {"tasks": tasks + [board]})

    crews = [new_job("DEEP", codes[:1]) for _ in range(10)]
    parts = [codes[::-1][at:at + 100] for at in range(0, 999, 100)]
    timed("claim 999 nested tasks in 10 parts", lambda: [claim(part) for claim, part in zip(crews, parts)])
    assert [crew["amount"] for crew in check_total("DEEP", 999)["paid"]] == [100] * 9 + [99]

    claim = new_job("DEEP", ["board"])
    receipt = timed("exclude the outermost", lambda: claim(["board"]))
    assert len(timed("show its statement", lambda: check_total("DEEP", 30))["reductions"]) == 999
    outcome = timed("reject that claim", lambda: reject(receipt["id"]))
    assert [payment["amount"] for payment in outcome["payments"]] == [-30] + [100] * 9 + [99]


with two_servers():
    racing_crews()
    mains = largest_book()
    busy_incident(mains)
    long_incident(mains)
    deepest_book()
