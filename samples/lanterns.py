#!/usr/bin/env python3
"""Fills a new server with an invented craft, and prints what it then answers.

Every person, skill and variation here is made up. None of it is Cherokee teaching.
It reads ELDER_TOKEN, and URL if the server isn't at http://127.0.0.1:8080.
"""
import json
import os
import urllib.request

URL = os.environ.get("URL", "http://127.0.0.1:8080")
ELDER = os.environ["ELDER_TOKEN"]


def call(token, method, path, **body):
    request = urllib.request.Request(
        URL + path,
        method=method,
        data=json.dumps(body).encode() if body else None,
        headers={"Authorization": f"Bearer {token}", "Content-Type": "application/json"},
    )
    with urllib.request.urlopen(request, timeout=60) as reply:
        return json.loads(reply.read() or "null")


def add(token, path, **body):
    return call(token, "POST", path, **body)["id"]


def add_member(name):
    person = add(ELDER, "/people", name=name, is_available=True)
    return person, call(ELDER, "POST", f"/people/{person}/token")["token"]


def main():
    elder = call(ELDER, "GET", "/me")["id"]
    alder = add(ELDER, "/people", name="Alder", is_available=False)
    wren, as_wren = add_member("Wren")
    moss, as_moss = add_member("Moss")

    skills = f"/crafts/{add(ELDER, '/crafts', name='Paper lanterns (invented)')}/skills"
    folding = "/skills/" + add(ELDER, skills, name="Folding", is_restricted=False)
    knot = "/skills/" + add(ELDER, skills, name="Closing knot", is_restricted=True)

    # The elder records what Alder taught her, and what she taught Wren.
    plain = add(ELDER, f"{folding}/variations", name="Plain", source_id=alder)
    add(ELDER, f"{folding}/lessons", variation_id=plain, teacher_id=alder, learner_id=elder)
    add(ELDER, f"{folding}/lessons", variation_id=plain, learner_id=wren, taught_on="2019-05-04")
    call(ELDER, "PUT", f"{folding}/permissions/{wren}")
    add(ELDER, f"{knot}/variations", name="Double loop")

    # Wren teaches Moss, and makes a variation.
    add(as_wren, f"{folding}/lessons", variation_id=plain, learner_id=moss)
    add(as_wren, f"{folding}/variations", name="Pleated", based_on=plain)

    print("Moss sees:", ", ".join(s["name"] for s in call(as_moss, "GET", "/skills")["items"]))
    line = call(as_moss, "GET", f"{folding}/line")["line"]
    print("Moss's line:", " <- ".join(place["person"]["name"] for place in line))

    report = call(ELDER, "GET", "/at-risk")
    for kind in ["skill", "variation"]:
        for item in report[kind + "s"]:
            print(f"The {kind} {item[kind]['name']} depends on {item['only_teacher']['name']}")

    nearest = f"{folding}/variations/{plain}/nearest"
    print("Moss should ask:", call(as_moss, "GET", nearest)["teacher"]["name"])
    call(as_wren, "PUT", f"/people/{wren}/availability", is_available=False)
    print("While Wren is away:", call(as_moss, "GET", nearest)["teacher"]["name"])


if __name__ == "__main__":
    main()
