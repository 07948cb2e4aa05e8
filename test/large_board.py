#!/usr/bin/env python3
"""Fills the built server with a large board, and checks its replies as the level changes.

It then races saves against each other on the server's real cores and disk.
"""
import http.client
import json
import os
import subprocess
import threading
import time
import uuid
from concurrent.futures import ThreadPoolExecutor

QUESTIONS = 2000
RACES, RACERS = 200, 8
ADMIN = {"email": "admin@example.com", "password": "a-long-password"}
cookie = ""


def send(export, **arguments):
    """Returns the reply's status and its body."""
    global cookie
    connection = http.client.HTTPConnection("127.0.0.1", int(os.environ["PORT"]), timeout=60)
    headers = {"content-type": "application/json", "idempotency-key": uuid.uuid4().hex}
    headers["cookie"] = cookie
    connection.request("POST", f"/_calls/{export}", json.dumps(arguments), headers)
    reply = connection.getresponse()
    body = reply.read()
    connection.close()
    cookie = reply.getheader("set-cookie", cookie).split(";")[0]
    return reply.status, json.loads(body)


def call(export, **arguments):
    status, body = send(export, **arguments)
    assert status == 200, (export, status, body)
    return body


def timed(export, **arguments):
    started = time.monotonic()
    result = call(export, **arguments)
    print(f"{export} {arguments}: {(time.monotonic() - started) * 1000:.0f} ms")
    return result


def sign_in_once_started():
    for _ in range(300):
        try:
            return call("account/sign_in", **ADMIN)
        except ConnectionRefusedError:
            time.sleep(0.1)
    raise SystemExit("the server didn't start")


def add_question(number):
    """Texts are as long as they may be. Only the even questions are answered for Warning."""
    text = f"Is road {number:04} open? ".ljust(200, "x")
    question = {"id": call("questions/ask", wording={"text": text, "topic": "travel"}), "text": text}
    for level in ["normal", "advisory", "watch"] + ([] if number % 2 else ["warning"]):
        content = {"text": f"{level} ".ljust(2000, "x"), "levels": [level]}
        call("answers/add", question=question, content=content)


def check():
    sign_in_once_started()
    with ThreadPoolExecutor(16) as pool:
        list(pool.map(add_question, range(QUESTIONS)))

    timed("alert/record", last_number=0, level="watch", note="")
    board = timed("board/list")
    assert board["total"] == QUESTIONS and len(board["entries"]) == 20
    assert all(entry["answer"]["text"].startswith("watch") for entry in board["entries"])
    assert timed("board/list", words="warning")["total"] == 0
    assert len(timed("coverage/readiness")["unanswered_after_a_step"]) == QUESTIONS // 2

    timed("alert/record", last_number=1, level="warning", note="")
    assert timed("board/list", words="warning")["total"] == QUESTIONS // 2
    assert timed("board/list", words="watch")["total"] == 0
    timed("questions/ask", wording={"text": "One more?", "topic": "other"})


def race_for_warning(pool, number):
    """Of the saves that claim Warning at once, one is kept and shown, and the rest are told why not."""
    text = f"Is bridge {number} open?"
    question = {"id": call("questions/ask", wording={"text": text, "topic": "travel"}), "text": text}
    start_line = threading.Barrier(RACERS, timeout=60)

    def claim(racer):
        content = {"text": f"By {racer}", "levels": ["warning"]}
        start_line.wait()
        return send("answers/add", question=question, content=content)

    replies = list(pool.map(claim, range(RACERS)))
    [winner] = [racer for racer, (status, _) in enumerate(replies) if status == 200]
    refusals = [body["message"] for status, body in replies if status != 200]
    assert all("has already answered for Warning" in message for message in refusals), refusals
    assert len(call("answers/workbench", id=question["id"])["answers"]) == 1
    assert call("board/one", id=question["id"])["entry"]["answer"]["text"] == f"By {winner}"


def check_races():
    with ThreadPoolExecutor(RACERS) as pool:
        for number in range(RACES):
            race_for_warning(pool, number)


settings = {"ADMIN_EMAIL": ADMIN["email"], "ADMIN_PASSWORD": ADMIN["password"]}
server = subprocess.Popen([os.environ["PROGRAM"]], env=os.environ | settings, stderr=subprocess.DEVNULL)
try:
    check()
    check_races()
finally:
    server.terminate()
    server.wait()
