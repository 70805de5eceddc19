#!/usr/bin/env python3
"""Sends crowds of requests to one copy of the built program, just after it has started.

Meanwhile twenty vendors enter, repeat and withdraw in another week, and each has to be answered
within a second. The crowd's requests have to succeed, or else get 503 `busy`.
The drawn weeks have 10,000 entries of 500 pitches, which are loaded by SQL.
It needs an empty database and an otherwise idle machine:

    stet build && DATA=$(mktemp -d) kit/bin/with-database slow/crowds.py
"""
import asyncio
import collections
import datetime
import json
import os
import resource
import subprocess
import time

VENDORS = 10000
CROWD = 1000
PORT = int(os.environ.get("PORT", 8080))
PROGRAM = os.environ.get("PROGRAM", "tmp/main")
CLERK, AUDITOR = VENDORS + 1, VENDORS + 2

today = datetime.date.today()
mondays = [today + datetime.timedelta(days=7 * weeks - today.weekday()) for weeks in range(2, 6)]
FIRST, SECOND, THIRD, OPEN = (f"/weeks/{monday}" for monday in mondays)
RANKING = {"ranking": list(range(1, 501))}


def load_market():
    """Each account's token is its id, padded to 64 digits. The rules would refuse late entries."""
    closed = ", ".join(f"('{monday}', now())" for monday in mondays[:3])
    script = f"""
        insert into account (name, role, token_hash)
        select 'Account ' || id,
          case id when {CLERK} then 'clerk' when {AUDITOR} then 'auditor' else 'vendor' end,
          sha256(convert_to(lpad(id::text, 64, '0'), 'UTF8'))
        from generate_series(1, {AUDITOR}) id;
        insert into vendor select id, array['dish ' || id % 2], key, key
        from generate_series(1, {VENDORS}) id,
          encode(sha256(convert_to('dish ' || id % 2, 'UTF8')), 'hex') key;
        insert into pitch (name, is_offered) select 'Pitch ' || id, true from generate_series(1, 2500) id;
        insert into neighbor select id, id + 1 from generate_series(1, 2499) id;
        insert into week values {closed};
        alter table permit disable trigger user;
        alter table entry disable trigger user;
        insert into permit (vendor_id, first_day, last_day) select id, '{today}', '9999-01-01' from vendor;
        insert into entry
        select starts_on, id, array(select 1 + (id * 31 + at * 7) % 2500 from generate_series(1, 500) at), 0
        from week, vendor;
        alter table permit enable trigger user;
        alter table entry enable trigger user;
        insert into week values ('{mondays[3]}', now() + interval '1 day');
        analyze account, vendor, permit, pitch, neighbor, week, entry;
    """
    psql = ["psql", "-q", "-v", "ON_ERROR_STOP=1", os.environ["DATABASE_URL"]]
    subprocess.run(psql, input=script, text=True, check=True)


class Server:
    def __enter__(self):
        settings = {**os.environ, "ADMIN_TOKEN": "the-admin-token-for-this-script"}
        with open("crowds.log", "w") as log:
            self.process = subprocess.Popen([PROGRAM], env=settings, stdout=subprocess.PIPE, stderr=log)
        assert self.process.stdout.readline().startswith(b"ready")

    def __exit__(self, *_):
        self.process.terminate()
        self.process.wait()


async def send(account, method, path, body=None):
    """Uses a new connection, and returns the status, with an error's code or a replay's verdict."""
    payload = b"" if body is None else json.dumps(body).encode()
    reader, writer = await asyncio.open_connection("127.0.0.1", PORT)
    head = f"{method} {path} HTTP/1.1\r\nHost: 127.0.0.1\r\nAuthorization: Bearer {account:064}\r\n"
    head += f"Content-Type: application/json\r\nContent-Length: {len(payload)}\r\nConnection: close\r\n\r\n"
    writer.write(head.encode() + payload)
    status = int((await reader.readuntil(b"\r\n\r\n")).split()[1])
    start = await reader.read(1000)
    while await reader.read(1 << 20):
        pass
    writer.close()
    if status >= 400:
        return f"{status} {json.loads(start).get('code')}"
    return f"{status} differs" if b'"matches":false' in start else str(status)


async def keep_entering(vendor, crowd):
    """Returns how long the slowest answer took."""
    slowest = 0
    while True:
        for request, status in [
            (("PUT", f"{OPEN}/entry", RANKING), "204"),
            (("POST", f"{OPEN}/entry/repeat"), "200"),
            (("DELETE", f"{OPEN}/entry"), "204"),
        ]:
            began = time.time()
            answer = await send(vendor, *request)
            assert answer == status, (request[:2], answer)
            slowest = max(slowest, time.time() - began)
            await asyncio.sleep(0.1)
        if crowd.done():
            return slowest


async def scene(name, requests, allowed, drawn=None):
    """`allowed` has the crowd's answers, and some have to get the first. It waits for any draw of `drawn`."""
    began = time.time()
    if drawn:
        drawing = asyncio.create_task(send(CLERK, "POST", f"{drawn}/draw"))
        await asyncio.sleep(0.3)
    crowd = asyncio.gather(*(send(*request) for request in requests))
    await asyncio.sleep(0.1)
    slowest = max(await asyncio.gather(*(keep_entering(vendor, crowd) for vendor in range(1, 21))))
    answers = collections.Counter(await crowd)
    print(f"{name}: {dict(answers)} in {time.time() - began:.1f} s. The slowest entry took {slowest:.2f} s")
    assert not drawn or await drawing == "201"
    assert allowed[0] in answers and set(answers) <= set(allowed)
    assert slowest < 1


BUSY = "503 busy"
LARGEST_MENU = {"menu": [f"{item} ".ljust(100, "\U0001F32E") for item in range(100)]}
others = range(21, 21 + CROWD)
SCENES = [
    ("one vendor's menus", [(21, "PUT", "/me/menu", {"menu": ["Tea"]})] * 700, ["204", BUSY], FIRST),
    ("100 vendors' menus", [(v, "PUT", "/me/menu", {"menu": [f"Pie {v}"]}) for v in others[:100]], ["204"], SECOND),
    ("52 replays", [(AUDITOR, "GET", f"{FIRST}/replay")] * 52, ["200", BUSY]),
    ("the largest menus", [(21, "PUT", "/me/menu", LARGEST_MENU)] * CROWD, ["204", BUSY], THIRD),
    ("replays", [(AUDITOR, "GET", f"{FIRST}/replay")] * CROWD, ["200", BUSY]),
    ("inputs", [(AUDITOR, "GET", f"{FIRST}/inputs")] * CROWD, ["200", BUSY]),
    ("reports", [(CLERK, "GET", "/reports/unlucky-vendors")] * CROWD, ["200", BUSY]),
    ("lists of entries", [(CLERK, "GET", f"{FIRST}/entries")] * CROWD, ["200", BUSY]),
    ("releases", [(v, "POST", f"{[FIRST, SECOND, THIRD][v % 3]}/vendors/{v}/release") for v in others], ["204", BUSY]),
    ("later deadlines", [(CLERK, "PUT", OPEN, {"closes_at": f"{mondays[0]}T00:00:00Z"})] * CROWD, ["204", BUSY]),
    ("one vendor's entries", [(21, "PUT", f"{OPEN}/entry", RANKING)] * CROWD, ["204", BUSY]),
    ("strangers", [(AUDITOR + v, "GET", "/me") for v in others], ["401 None"]),
]

_, most_files = resource.getrlimit(resource.RLIMIT_NOFILE)
resource.setrlimit(resource.RLIMIT_NOFILE, (most_files, most_files))
with Server():
    load_market()
for arguments in SCENES:
    with Server():
        asyncio.run(scene(*arguments))
