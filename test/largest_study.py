#!/usr/bin/env python3
"""Runs the largest allowed study through the built server, with every measurer working at once.

It then starts another like it, kills the server, restarts it, and checks that each reading is
decoded to its specimen, and that the new study has all the specimens.
"""
import http.client
import json
import os
import re
import subprocess
import time
import uuid
from concurrent.futures import ThreadPoolExecutor
from pathlib import Path

SPECIMENS, MEASURERS, SESSIONS = 100, 12, 10
LOG = Path("server.log")


def logged(pattern):
    for _ in range(600):
        if found := re.search(pattern, LOG.read_text(), re.DOTALL):
            return found
        time.sleep(0.05)
    raise TimeoutError(f"the server never logged {pattern}:\n{LOG.read_text()[-1500:]}")


def start():
    with LOG.open("w") as log:
        settings = {**os.environ, "SMTP": "log"}
        return subprocess.Popen([os.environ["PROGRAM"]], env=settings, stdout=log, stderr=log)


class Person:
    def __init__(self, name):
        self.cookie = ""
        account = {"name": name, "email": f"{name}@example.com", "password": "a-password"}
        self.call("account/join", **account)
        code = logged(rf"{name}@example\.com.*?mail: +(\S+)\n")[1]
        self.call("account/join", **account, code=code)

    def call(self, export, **arguments):
        connection = http.client.HTTPConnection("127.0.0.1", int(os.environ["PORT"]), timeout=60)
        connection.request("POST", f"/_calls/{export}", json.dumps(arguments), {
            "content-type": "application/json",
            "idempotency-key": str(uuid.uuid4()),
            "cookie": self.cookie,
        })
        reply = connection.getresponse()
        body = reply.read()
        connection.close()
        assert reply.status == 200, (export, reply.status, body)
        self.cookie = reply.getheader("set-cookie", self.cookie).split(";")[0]
        return json.loads(body)

    def sees(self, study, part):
        return self.call("study_page/open", id=study)["content"][part]


def reading_for(session, specimen, measurer):
    return specimen * 1000 + measurer * 10 + session


def run_session(study, session, helper, measurers):
    helper.call("sessions/draw_codes", seen=helper.sees(study, "desk")["standing"], missing=0)
    desk = helper.sees(study, "desk")
    helper.call("sessions/open", seen=desk["standing"], listed=[it["id"] for it in desk["measurers"]])
    key = [row["code"] for row in desk["key_rows"]]

    def measure(number):
        for turn in measurers[number].sees(study, "sheet")["turns"]:
            reading = reading_for(session, key.index(turn["code"]), number)
            measurers[number].call("readings/record", id=study, seen=turn, reading=reading)

    with ThreadPoolExecutor(MEASURERS) as pool:
        list(pool.map(measure, range(MEASURERS)))


def run_study(helper):
    details = {"title": "Many leaves", "quantity": "Area", "unit": "mm²", "method": ""}
    study = helper.call("studies/create", details=details)
    helper.call("specimens/add", id=study, names="\n".join(f"Leaf {i}" for i in range(SPECIMENS)))
    measurers = [Person(f"student{i}") for i in range(MEASURERS)]
    for measurer in measurers:
        measurer.call("team/accept", invitation=helper.sees(study, "desk")["invitation"])
    for session in range(SESSIONS):
        run_session(study, session, helper, measurers)
    helper.call("sessions/close_study", seen=helper.sees(study, "desk")["standing"], missing=0)
    return study


server = start()
try:
    logged("ready")
    helper = Person("helper")
    study = run_study(helper)
    template = helper.call("studies/template", id=study)
    assert template["specimen_count"] == SPECIMENS
    another = helper.call("studies/create_like", id=study, details=template["details"])
    server.kill()
    server.wait()
    server = start()
    logged("ready")

    slots = helper.sees(study, "results")["slots"]
    assert len({slot["reading"] for slot in slots}) == len(slots) == SPECIMENS * MEASURERS * SESSIONS
    assert len({slot["code"] for slot in slots}) == SPECIMENS * SESSIONS
    for slot in slots:
        assert slot["reading"] == reading_for(slot["session"], slot["specimen"], slot["measurer"])

    desk = helper.sees(another, "desk")
    assert desk["standing"]["specimens"] == [f"Leaf {i}" for i in range(SPECIMENS)]
    assert desk["measurers"] == desk["key_rows"] == []
finally:
    server.kill()
    server.wait()
