#!/usr/bin/env python3
"""Runs a busy week through two copies of the built program, with the largest menus and rankings.

Vendors keep changing their entries right through the deadline, while clerks race to draw. The result
has to be what a plain lottery, written here from README.md, makes of the entries that were accepted.
Vendors then race to give their pitches back, and each fill has to be what a plain one makes it.
Last, they all repeat their entries in a later week.
Set VENDORS for a larger city, and ENTRY_SECONDS to give them all time to enter.
"""
import datetime
import hashlib
import http.client
import json
import os
import random
import subprocess
import threading
import time
from concurrent.futures import ThreadPoolExecutor

VENDORS = int(os.environ.get("VENDORS", 700))
ENTRY_SECONDS = int(os.environ.get("ENTRY_SECONDS", 10))
PITCHES = max(500, VENDORS // 4)
ADMIN = "the-admin-token-for-this-script"
PORTS = [int(os.environ["PORT"]), int(os.environ["PORT"]) + 1]

today = datetime.date.today()
monday = today + datetime.timedelta(days=14 - today.weekday())
WEEK = f"/weeks/{monday}"
NEXT_WEEK = f"/weeks/{monday + datetime.timedelta(days=7)}"
this_thread = threading.local()


def send(token, method, path, body=None):
    if not hasattr(this_thread, "connection"):
        this_thread.connection = http.client.HTTPConnection("127.0.0.1", random.choice(PORTS))
    headers = {"Authorization": f"Bearer {token}", "Content-Type": "application/json"}
    payload = None if body is None else json.dumps(body)
    this_thread.connection.request(method, path, payload, headers)
    reply = this_thread.connection.getresponse()
    return reply.status, json.loads(reply.read() or "null")


def call(token, method, path, body=None):
    status, reply = send(token, method, path, body)
    assert status < 300, (method, path, status, reply)
    return reply


def in_parallel(work, items):
    with ThreadPoolExecutor(8) as pool:
        return list(pool.map(work, items))


def timed(token, path):
    began = time.time()
    [reply] = in_parallel(lambda _: call(token, "GET", path), [0])
    print(f"GET {path} took {time.time() - began:.2f} s")
    return reply


def join(name, role):
    account = call(ADMIN, "POST", "/accounts", {"name": name, "role": role})["id"]
    invitation = call(ADMIN, "POST", f"/accounts/{account}/invitation")["invitation"]
    return account, call(invitation, "POST", "/token")["token"]


def add_vendor(clerk, number):
    """Half of the vendors sell one menu, so many pitches are barred.

    One in ten lacks Sunday, and one in three renews their permit on Thursday.
    """
    account, token = join(f"Vendor {number}", "vendor")
    kind = 0 if number % 2 else number % 14
    menu = [f"{kind} {item} ".ljust(100, "\U0001F32E") for item in range(100)]
    random.shuffle(menu)
    call(token, "PUT", "/me/menu", {"menu": menu})

    is_covered = number % 10 != 0
    last_day = monday + datetime.timedelta(days=6 if is_covered else 5)
    wednesday, thursday = (monday + datetime.timedelta(days=days) for days in (2, 3))
    terms = [(today, last_day)] if number % 3 else [(today, wednesday), (thursday, last_day)]
    for first, last in terms:
        permit = {"vendor_id": account, "first_day": str(first), "last_day": str(last)}
        call(clerk, "POST", "/permits", permit)
    return {"id": account, "token": token, "kind": kind, "is_covered": is_covered}


def enter_until_closed(vendors, pitches):
    while True:
        for vendor in vendors:
            ranking = random.sample(pitches, 500)
            status, reply = send(vendor["token"], "PUT", f"{WEEK}/entry", {"ranking": ranking})
            if status != 204:
                assert reply.get("code") == "entries_closed", (status, reply)
                return
            vendor["ranking"] = ranking


def enter_both_weeks(vendors, pitches, drawing):
    """Entries for the next week keep coming during the draw, and mustn't starve it."""
    enter_until_closed(vendors, pitches)
    while not all(task.done() for task in drawing):
        vendor = random.choice(vendors)
        call(vendor["token"], "PUT", f"{NEXT_WEEK}/entry", {"ranking": pitches[:3]})
        vendor["is_in_next_week"] = True
        time.sleep(0.05)


def draw_once_closed(clerk):
    while True:
        began = time.time()
        status, reply = send(clerk, "POST", f"{WEEK}/draw")
        if status == 201:
            print(f"the draw took {time.time() - began:.2f} s")
            return reply["seed"]
        if reply.get("code") == "already_drawn":
            return None
        assert reply.get("code") == "entries_open", (status, reply)
        time.sleep(0.005)


def plain_lottery(seed, vendors, row):
    """`row` has the pitches in the order that they stand in the street."""
    place = {pitch: at for at, pitch in enumerate(row)}
    sold_at, outcomes = {}, []
    queue = sorted(vendors, key=lambda v: hashlib.sha256(f"{seed}:{v['id']}".encode()).digest())
    for turn, vendor in enumerate(queue, 1):
        result, won = "nothing_left" if vendor["is_covered"] else "no_permit", None
        for pitch in vendor["ranking"] if vendor["is_covered"] else []:
            at = place[pitch]
            if at not in sold_at and vendor["kind"] not in (sold_at.get(at - 1), sold_at.get(at + 1)):
                sold_at[at], result, won = vendor["kind"], "won", pitch
                break
        outcomes.append({"turn": turn, "vendor_id": vendor["id"], "result": result, "pitch_id": won})
    return outcomes


def all_rows(token, path):
    rows, after = [], ""
    while after is not None:
        page = call(token, "GET", f"{path}?after={after}")
        rows, after = rows + page["items"], page.get("next")
    return rows


def plain_fill(holders, waiting, row):
    """Moves vendors from `waiting` to `holders`, which is by pitch, and returns those changes."""
    place = {pitch: at for at, pitch in enumerate(row)}
    changes = []
    for vendor in [vendor for vendor in waiting.values() if vendor["is_covered"]]:
        for pitch in (pitch for pitch in vendor["ranking"] if pitch not in holders):
            beside = row[max(place[pitch] - 1, 0) : place[pitch] + 2]
            if all(holders[other]["kind"] != vendor["kind"] for other in beside if other in holders):
                holders[pitch] = waiting.pop(vendor["id"])
                changes.append(("granted", vendor["id"], pitch))
                break
    return changes


def slowest_call_during(tasks, vendor, pitches):
    slowest = 0
    while not all(task.done() for task in tasks):
        for request in [("GET", WEEK), ("PUT", f"{NEXT_WEEK}/entry", {"ranking": pitches[:3]})]:
            began = time.time()
            call(vendor["token"], *request)
            slowest = max(slowest, time.time() - began)
        vendor["is_in_next_week"] = True
        time.sleep(0.01)
    return slowest


def race_to_release(clerk, vendors, outcomes, row):
    """Each leaver is released twice at once, by themselves and by a clerk. Returns the new street."""
    by_id = {vendor["id"]: vendor for vendor in vendors}
    holders = {o["pitch_id"]: by_id[o["vendor_id"]] for o in outcomes if o["pitch_id"]}
    waiting = {o["vendor_id"]: by_id[o["vendor_id"]] for o in outcomes if not o["pitch_id"]}
    leavers = [holders[pitch] for pitch in row if pitch in holders][:16] + list(waiting.values())[:4]
    random.shuffle(leavers)

    began = time.time()
    with ThreadPoolExecutor(8) as pool:
        releasing = [
            pool.submit(send, token, "POST", f"{WEEK}/vendors/{vendor['id']}/release")
            for vendor in leavers
            for token in (vendor["token"], clerk)
        ]
        slowest = max(in_parallel(lambda vendor: slowest_call_during(releasing, vendor, row), vendors[:8]))
    print(f"{len(leavers)} releases took {time.time() - began:.2f} s")
    print(f"the slowest read or entry meanwhile took {slowest:.2f} s")
    for pair in zip(releasing[::2], releasing[1::2]):
        assert sorted(task.result()[0] for task in pair) == [204, 409], [task.result() for task in pair]

    listed, street, still_waiting = in_parallel(
        lambda name: all_rows(clerk, f"{WEEK}/{name}"), ["changes", "street", "waiting"]
    )
    expected = []
    for leaver in [change["vendor_id"] for change in listed if change["kind"] == "released"]:
        pitch = next((pitch for pitch, vendor in holders.items() if vendor["id"] == leaver), None)
        assert holders.pop(pitch) if pitch else waiting.pop(leaver)
        expected += [("released", leaver, pitch)] + plain_fill(holders, waiting, row)

    print(f"their fills granted {len(listed) - len(leavers)} pitches")
    assert [(c["kind"], c["vendor_id"], c["pitch_id"]) for c in listed] == expected
    assert [(line["place"], line["vendor_id"]) for line in still_waiting] == list(enumerate(waiting, 1))
    assert [(stall["pitch_id"], stall["vendor_id"], stall["problems"]) for stall in street] == [
        (pitch, holders[pitch]["id"] if pitch in holders else None, []) for pitch in sorted(row)
    ]
    return street


def race_for_one_menu(vendors, street, row):
    """All the holders send the same menu, with neighbors' requests close together."""
    tokens = {vendor["id"]: vendor["token"] for vendor in vendors}
    holders = {stall["pitch_id"]: tokens[stall["vendor_id"]] for stall in street if stall["vendor_id"]}
    places = [at for at, pitch in enumerate(row) if pitch in holders]
    body = {"menu": [f"new {item} ".ljust(100, "\U0001F32E") for item in range(100)]}

    began = time.time()
    replies = in_parallel(lambda at: send(holders[row[at]], "PUT", "/me/menu", body), places)
    print(f"{len(places)} changes of menu took {time.time() - began:.2f} s")
    accepted = {at for at, (status, _) in zip(places, replies) if status == 204}
    for at, (status, reply) in zip(places, replies):
        if accepted & {at - 1, at + 1}:
            assert status == 409 and reply["code"] == "same_as_neighbor", (status, reply)
        else:
            assert status == 204, (status, reply)


def race_to_repeat(clerk, entrants, pitches):
    """Each vendor repeats while they replace their last entry, so either ranking may be entered."""
    source, target = (monday + datetime.timedelta(days=days) for days in (14, 21))
    deadline = {"closes_at": f"{monday}T00:00:00Z"}
    in_parallel(lambda week: call(clerk, "PUT", f"/weeks/{week}", deadline), [source, target])

    began = time.time()
    replies = in_parallel(lambda v: call(v["token"], "POST", f"/weeks/{source}/entry/repeat"), entrants)
    print(f"{len(entrants)} repeats took {time.time() - began:.2f} s")
    for vendor, reply in zip(entrants, replies):
        last = (NEXT_WEEK, pitches[:3]) if vendor.get("is_in_next_week") else (WEEK, vendor["ranking"])
        assert (f"/weeks/{reply['from']}", reply["ranking"]) == last

    changed = [random.sample(pitches, 500) for _ in entrants]
    requests = [
        (vendor["token"], *request)
        for vendor, ranking in zip(entrants, changed)
        for request in [
            ("PUT", f"/weeks/{source}/entry", {"ranking": ranking}),
            ("POST", f"/weeks/{target}/entry/repeat"),
        ]
    ]
    raced = in_parallel(lambda request: call(*request), requests)[1::2]
    saved = in_parallel(lambda vendor: call(vendor["token"], "GET", f"/weeks/{target}/entry"), entrants)
    for before, after, reply, entry in zip(replies, changed, raced, saved):
        assert reply == {"from": str(source), "ranking": entry["ranking"]}
        assert entry["ranking"] in (before["ranking"], after)


def run_week():
    (_, clerk), (_, auditor) = join("Cleo", "clerk"), join("Aud", "auditor")
    row = [call(clerk, "POST", "/pitches", {"name": f"P{n}"})["id"] for n in range(PITCHES)]
    random.shuffle(row)
    for one, other in zip(row, row[1:]):
        call(clerk, "PUT", f"/pitches/{one}/neighbors/{other}")
    call(clerk, "PUT", NEXT_WEEK, {"closes_at": f"{monday}T00:00:00Z"})
    vendors = in_parallel(lambda number: add_vendor(clerk, number), range(VENDORS))

    closes_at = datetime.datetime.now(datetime.timezone.utc) + datetime.timedelta(seconds=ENTRY_SECONDS)
    in_parallel(lambda _: call(clerk, "PUT", WEEK, {"closes_at": closes_at.isoformat()}), [0])
    with ThreadPoolExecutor(10) as pool:
        drawing = [pool.submit(draw_once_closed, clerk) for _ in range(2)]
        entering = [pool.submit(enter_both_weeks, vendors[n::8], row, drawing) for n in range(8)]
    for task in entering:
        task.result()
    [seed] = [task.result() for task in drawing if task.result()]

    entrants = [vendor for vendor in vendors if "ranking" in vendor]
    print(f"{len(entrants)} vendors entered for {PITCHES} pitches")
    assert entrants
    expected = plain_lottery(seed, entrants, row)
    replay = timed(auditor, f"{WEEK}/replay")
    assert replay["matches"] and replay["outcomes"] == expected

    saved = timed(auditor, f"{WEEK}/inputs")["entrants"]
    assert {e["vendor_id"]: e["ranking"] for e in saved} == {v["id"]: v["ranking"] for v in entrants}

    losers = sorted((o["vendor_id"] for o in expected if o["result"] != "won"), reverse=True)
    report = timed(clerk, "/reports/unlucky-vendors")["items"]
    assert [line["vendor_id"] for line in report] == losers[:100]
    for path in ["/vendors", "/pitches", "/permits", "/invitations", f"{WEEK}/entries", f"{WEEK}/outcomes"]:
        assert timed(clerk, path)["items"]

    street = race_to_release(clerk, vendors, expected, row)
    for name in ["waiting", "street", "changes"]:
        timed(clerk, f"{WEEK}/{name}")

    race_for_one_menu(vendors, street, row)
    race_to_repeat(clerk, entrants, row)


servers = []
try:
    for port in PORTS:
        settings = {**os.environ, "PORT": str(port), "ADMIN_TOKEN": ADMIN}
        with open(f"server-{port}.log", "w") as log:
            servers.append(
                subprocess.Popen([os.environ["PROGRAM"]], env=settings, stdout=subprocess.PIPE, stderr=log)
            )
        assert servers[-1].stdout.readline().startswith(b"ready")
    run_week()
finally:
    for server in servers:
        server.terminate()
        server.wait()
