#!/usr/bin/env python3
"""Asks the built server every question about a skill that's as full as the quotas allow.

Its lessons make one line of 50,000 people with the longest names, who can all teach. It stands
among 1,000 small skills, and the elder then corrects its variations. Several teachers record
lessons in one skill at the same time, and corrections and needs race to make a loop. Last come the
paths through that craft, and through one of 100 skills with 1,000 lessons each.
"""
import json
import os
import subprocess
import time
import urllib.error
import urllib.request
from concurrent.futures import ThreadPoolExecutor

ELDER = "an-invented-token-for-this-test"
SKILL_ID = "00000000-0000-0000-0000-000000000001"
PLAIN = "00000000-0000-0000-0000-000000000002"
SKILL = f"/skills/{SKILL_ID}"
LAST = 50_000

ROWS = f"""
insert into person (name, is_available) select repeat('Ꭰ', 200), true from generate_series(2, {LAST});
insert into craft (name, name_key) values ('Lanterns', 'lanterns');
insert into skill (craft_id, name, name_key, is_restricted)
  select 1, n, n, false from generate_series(1, 1000) n;
insert into variation (skill_id, name, name_key, note, source_id, recorded_by)
  select id, 'Plain', 'plain', '', 1, 1 from skill;
insert into lesson (skill_id, variation_id, teacher_id, learner_id, note, recorded_by)
  select skill_id, id, 1, n, '', 1 from variation, generate_series(2, 21) n;
insert into permission select id, 1, true, 1 from skill;

insert into skill values ('{SKILL_ID}', 1, 'Folding', 'folding', true);
insert into variation values ('{PLAIN}', '{SKILL_ID}', repeat('Ꭰ', 200), 'plain', '', 1, null, 1);
insert into variation (skill_id, name, name_key, note, source_id, based_on, recorded_by)
  select '{SKILL_ID}', n, n, '', n, '{PLAIN}', 1 from generate_series(2, 500) n;
insert into lesson (skill_id, variation_id, teacher_id, learner_id, note, recorded_by)
  select '{SKILL_ID}', '{PLAIN}', n - 1, n, '', 1 from generate_series(2, {LAST}) n;
insert into permission select '{SKILL_ID}', id, true, 1 from person;
insert into admission select '{SKILL_ID}', id from person;
analyze person, skill, variation, lesson, permission, admission;
"""

# The first craft's 1,000 small skills become one chain, against the order of their names. In the
# second, each skill needs every later one, and has five lines of 200 people who can all teach.
PATH_ROWS = """
insert into need select 1, id, next from (
  select id, lead(id) over (order by name) as next from skill where name ~ '^[0-9]+$') chain
  where next is not null;

insert into craft (name, name_key) values ('Kites', 'kites');
insert into skill (craft_id, name, name_key, is_restricted)
  select 2, n, n, true from generate_series(101, 200) n;
insert into need select 2, one.id, other.id from skill one, skill other
  where one.craft_id = 2 and other.craft_id = 2 and one.name < other.name;
insert into variation (skill_id, name, name_key, note, source_id, recorded_by)
  select id, n, n, '', 1, 1 from skill, generate_series(0, 4) n where craft_id = 2;
insert into lesson (skill_id, variation_id, teacher_id, learner_id, note, recorded_by)
  select skill_id, variation.id, case when n = 1 then 1 else start + n end, start + n + 1, '', 1
  from variation join skill on skill.id = skill_id, generate_series(1, 200) n,
    lateral (select variation.name::int * 200 as start) line
  where craft_id = 2;
insert into permission select id, n, true, 1 from skill, generate_series(1, 1001) n where craft_id = 2;
insert into admission select id, n from skill, generate_series(1, 1002) n where craft_id = 2;
analyze skill, need, variation, lesson, permission, admission;
"""


def load(rows):
    psql = ["psql", "--quiet", "--set=ON_ERROR_STOP=1", os.environ["DATABASE_URL"]]
    subprocess.run(psql, input=rows.encode(), env={**os.environ, "PGCLIENTENCODING": "UTF8"}, check=True)


def call(token, method, path, **body):
    request = urllib.request.Request(
        os.environ["URL"] + path,
        method=method,
        data=json.dumps(body).encode() if body else None,
        headers={"Authorization": f"Bearer {token}", "Content-Type": "application/json"},
    )
    with urllib.request.urlopen(request, timeout=60) as reply:
        return json.loads(reply.read() or "null")


def timed(token, method, path, **body):
    began = time.monotonic()
    try:
        return call(token, method, path, **body)
    finally:
        print(f"{time.monotonic() - began:5.2f} s  {method} {path}", flush=True)


def refusal(send, *args, **body):
    """Returns the code that a request is refused with, or None if it succeeds."""
    try:
        send(*args, **body)
    except urllib.error.HTTPError as error:
        return json.load(error)["code"]


def token_of(person):
    return call(ELDER, "POST", f"/people/{person}/token")["token"]


def wait_for_server():
    for _ in range(300):
        try:
            return call(ELDER, "GET", "/me")
        except urllib.error.URLError:
            time.sleep(0.2)
    raise SystemExit("the server didn't start")


def ask_about_the_full_skill():
    last = token_of(LAST)
    line = timed(last, "GET", f"{SKILL}/line")["line"]
    assert len(line) == LAST and line[-1]["is_source"] and line[0]["is_unbroken"]
    assert len(timed(last, "GET", f"{SKILL}/teachers")["teachers"]) == LAST
    nearest = timed(last, "GET", f"{SKILL}/variations/{PLAIN}/nearest")
    assert (nearest["teacher"]["id"], nearest["lessons_away"]) == (LAST - 1, 1)

    # Everyone else is the elder's own learner.
    nearest = timed(ELDER, "GET", f"{SKILL}/variations/{PLAIN}/nearest")
    assert (nearest["teacher"]["id"], nearest["lessons_away"]) == (2, 1)

    report = timed(ELDER, "GET", "/at-risk")
    assert (len(report["skills"]), len(report["variations"])) == (1000, 1000 + 499)

    lesson = timed(last, "POST", f"{SKILL}/lessons", variation_id=PLAIN, learner_id=2, note="Ꭰ" * 2000)
    own = f"{SKILL}/lessons/{lesson['id']}"
    timed(last, "PATCH", own, learner_id=3, taught_on="2026-05-01", note="Ꭱ" * 2000)
    [saved] = call(last, "GET", f"{SKILL}/lessons?teacher_id={LAST}")["items"]
    assert (saved["learner_id"], saved["taught_on"], saved["note"]) == (3, "2026-05-01", "Ꭱ" * 2000)
    timed(last, "DELETE", own)


def withdraw_in_the_full_skill():
    last = token_of(LAST)
    reed = call(ELDER, "POST", "/people", name="Reed", is_available=True)["id"]
    call(ELDER, "PUT", f"{SKILL}/admissions/{reed}")
    lesson = call(last, "POST", f"{SKILL}/lessons", variation_id=PLAIN, learner_id=reed)["id"]
    permission = f"{SKILL}/permissions/{reed}"
    for method in ["PUT", "DELETE", "PUT", "DELETE"]:
        timed(last, method, permission)

    call(ELDER, "PATCH", f"{SKILL}/lessons/{lesson}", teacher_id=2)
    assert refusal(timed, token_of(2), "PUT", permission) == "withdrawn_by_teacher"
    call(ELDER, "DELETE", f"{SKILL}/lessons/{lesson}")


def send_the_longest_queries():
    for query in ["a&" * 15_000, "a" * 30_000]:
        assert refusal(call, ELDER, "GET", f"{SKILL}/line?{query}") == "unknown_name"


def correct_the_full_skill():
    page = call(ELDER, "GET", f"{SKILL}/variations")
    listed = page["items"]
    while page.get("next"):
        page = call(ELDER, "GET", f"{SKILL}/variations?after={page['next']}")
        listed += page["items"]

    # All 500 become one chain, which can't be closed.
    chain = [PLAIN] + [variation["id"] for variation in listed if variation["id"] != PLAIN]
    assert len(chain) == 500
    for older, newer in zip(chain, chain[1:]):
        call(ELDER, "PATCH", f"{SKILL}/variations/{newer}", source_id=LAST, based_on=older)
    assert refusal(timed, ELDER, "PATCH", f"{SKILL}/variations/{PLAIN}", based_on=chain[-1]) == "based_on_itself"

    # The last person's line in all of those now runs through someone whose teacher isn't recorded.
    moss = call(ELDER, "POST", "/people", name="Moss", is_available=True)["id"]
    call(ELDER, "PUT", f"{SKILL}/admissions/{moss}")
    timed(ELDER, "PATCH", f"{SKILL}/variations/{chain[1]}", source_id=moss)
    call(ELDER, "POST", f"{SKILL}/lessons", variation_id=chain[1], teacher_id=moss, learner_id=LAST)
    assert refusal(timed, token_of(LAST), "POST", f"{SKILL}/lessons", variation_id=PLAIN, learner_id=moss) == "own_line"


def correct_at_once():
    skill = "/skills/" + call(ELDER, "POST", "/crafts/1/skills", name="Gluing", is_restricted=False)["id"]

    def base(newer, older):
        return refusal(call, ELDER, "PATCH", f"{skill}/variations/{newer}", based_on=older)

    for size in range(2, 9):
        ring = [call(ELDER, "POST", f"{skill}/variations", name=f"{n} of {size}")["id"] for n in range(size)]
        with ThreadPoolExecutor(size) as pool:
            codes = list(pool.map(base, ring, ring[1:] + ring[:1]))
        assert [code for code in codes if code] == ["based_on_itself"], codes


def record_lessons_at_once():
    skill = "/skills/" + call(ELDER, "GET", "/skills?limit=1")["items"][0]["id"]
    plain = call(ELDER, "GET", f"{skill}/variations")["items"][0]["id"]
    for person in range(2, 10):
        call(ELDER, "PUT", f"{skill}/permissions/{person}")

    def teach(token):
        for _ in range(10):
            call(token, "POST", f"{skill}/lessons", variation_id=plain, learner_id=30)

    with ThreadPoolExecutor(8) as pool:
        list(pool.map(teach, [token_of(person) for person in range(2, 10)]))
    assert len(call(ELDER, "GET", f"{skill}/lessons?learner_id=30")["items"]) == 80


def add_needs_at_once():
    def need(skill, other):
        return refusal(call, ELDER, "PUT", f"/skills/{skill}/needs/{other}")

    for size in range(2, 9):
        ring = [call(ELDER, "POST", "/crafts/1/skills", name=f"{n} of {size}", is_restricted=False)["id"] for n in range(size)]
        with ThreadPoolExecutor(size) as pool:
            codes = list(pool.map(need, ring, ring[1:] + ring[:1]))
        assert [code for code in codes if code] == ["needs_itself"], codes


def follow_a_craft_of_100_skills():
    token = token_of(201)

    def is_quick():
        began = time.monotonic()
        timed(token, "GET", "/crafts/2/path")
        return time.monotonic() - began < 2

    # Other tests may have the machine's cores for a while.
    assert any(is_quick() for _ in range(10))

    skills = call(token, "GET", "/crafts/2/path")["skills"]
    assert [entry["skill"]["name"] for entry in skills] == [str(n) for n in range(200, 100, -1)]
    assert skills[-1]["needs"] == [entry["skill"]["id"] for entry in skills[:-1]]
    for entry in skills:
        assert [(way["is_learned"], way["teacher"]["id"], way["lessons_away"]) for way in entry["variations"]] == [
            (True, 200, 1)
        ] + [(False, 1, None)] * 4

    newcomer = timed(token_of(1002), "GET", "/crafts/2/path")
    assert [entry["status"] for entry in newcomer["skills"]] == ["ready"] + ["waiting"] * 99
    assert newcomer["learn_next"] == skills[0]["skill"]["id"]


def follow_the_full_craft():
    skills = timed(token_of(LAST), "GET", "/crafts/1/path")["skills"]
    assert max(len(entry["variations"]) for entry in skills) == 500
    chain = [entry["skill"]["id"] for entry in skills if entry["skill"]["name"].isdigit()]
    assert len(chain) == 1000
    assert refusal(timed, ELDER, "PUT", f"/skills/{chain[0]}/needs/{chain[-1]}") == "needs_itself"

    report = timed(ELDER, "GET", "/at-risk")["skills"]
    assert [risk["needed_by"] for risk in report if risk["skill"]["id"] == chain[0]] == [chain[:0:-1]]
    timed(ELDER, "DELETE", f"/skills/{chain[1]}/needs/{chain[0]}")


server = subprocess.Popen([os.environ["PROGRAM"]], env={**os.environ, "ELDER_TOKEN": ELDER})
try:
    wait_for_server()
    load(ROWS)
    ask_about_the_full_skill()
    withdraw_in_the_full_skill()
    send_the_longest_queries()
    correct_the_full_skill()
    record_lessons_at_once()
    correct_at_once()
    add_needs_at_once()
    load(PATH_ROWS)
    follow_a_craft_of_100_skills()
    follow_the_full_craft()
finally:
    server.terminate()
    server.wait()
