#!/usr/bin/env python3
"""Runs the built server with as many crews on one incident as a book has room for."""
from harness import MAX_PRICE, OWNER, call, check_total, new_job, reject, timed, two_servers


def many_crews():
    """A claim takes back the pay of a crew for each task, and the next one pays them all again."""
    parts = [f"part-{number}" for number in range(978)]
    groups = [f"group-{number}" for number in range(20)]
    tasks = [{"code": code, "name": "part", "price": MAX_PRICE} for code in parts]
    for at, code in enumerate(groups):
        tasks.append({"code": code, "name": "group", "price": 0, "excludes": parts[at::20]})
    tasks.append({"code": "board", "name": "board", "price": 30, "includes": groups})
    tasks.append({"code": "ply", "name": "ply", "price": 40, "excludes": ["board"]})
    call(OWNER, "/price-books", {"tasks": tasks})

    timed(f"{len(parts)} crews claim", lambda: [new_job("MANY", [part])([part]) for part in parts])
    board, ply = new_job("MANY", ["board"]), new_job("MANY", ["ply"])
    assert timed("all of them pay back", lambda: board(["board"]))["due"] == 30
    receipt = timed("all of them are paid again", lambda: ply(["ply"]))
    assert receipt["due"] == 40
    report = check_total("MANY", len(parts) * MAX_PRICE + 40)
    assert [crew["amount"] for crew in report["paid"]] == [MAX_PRICE] * len(parts) + [40]

    outcome = timed("a rejection takes it all back", lambda: reject(receipt["id"]))
    assert len(outcome["payments"]) == len(parts) + 2
    check_total("MANY", 30)


with two_servers():
    many_crews()
