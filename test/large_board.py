#!/usr/bin/env python3
"""Fills the built server with a large board, and checks its replies as the level changes.

It then races saves against each other on the server's real cores and disk.
"""
import os
import statistics
import sys
import threading
import time
from concurrent.futures import ThreadPoolExecutor

sys.path.insert(0, os.path.join(os.path.dirname(os.path.abspath(__file__)), "helpers"))
from built_app import App

QUESTIONS, RECORDS = 2000, 2000
RACES, RACERS = 200, 8
app = App(os.environ["PROGRAM"], int(os.environ["PORT"]))
call, send = app.call, app.send


def timed(export, **arguments):
    started = time.monotonic()
    result = call(export, **arguments)
    print(f"{export} {arguments}: {(time.monotonic() - started) * 1000:.0f} ms")
    return result


def add_question(number):
    """Texts are as long as they may be. Only the even questions are answered for Warning."""
    levels = ["normal", "advisory", "watch"] + ([] if number % 2 else ["warning"])
    answers = {level: f"{level} ".ljust(2000, "x") for level in levels}
    return app.add_question(f"Is road {number:04} open? ".ljust(200, "x"), answers)


def check():
    with ThreadPoolExecutor(16) as pool:
        questions = list(pool.map(add_question, range(QUESTIONS)))

    timed("alert/record", last_number=0, level="watch", note="")
    board = timed("board/list")
    assert board["total"] == QUESTIONS and len(board["entries"]) == 20
    assert all(entry["answer"]["text"].startswith("watch") for entry in board["entries"])
    assert timed("board/list", words="warning")["total"] == 0
    assert len(timed("coverage/readiness")["unanswered_after_a_step"]) == QUESTIONS // 2

    timed("alert/record", last_number=1, level="warning", note="")
    assert timed("board/list", words="warning")["total"] == QUESTIONS // 2
    assert timed("board/list", words="watch")["total"] == 0
    timed("questions/ask", wording={"text": "One more?", "topic": "other"})
    check_earlier_words(questions)
    check_due_list(questions)


def rewrite(question, number, level, was, now):
    change = {"was": {"text": was, "levels": [level]}, "now": {"text": now, "levels": [level]}}
    return send("answers/update", question=question, number=number, change=change)[0]


def check_earlier_words(questions):
    """At Warning, every answer for it is rewritten, and so is every answer for Watch."""
    def rewrite_both(question):
        statuses = [
            rewrite(question, number, level, f"{level} ".ljust(2000, "x"), "\U0001f30b" * 2000)
            for number, level in [(3, "watch"), (4, "warning")]
        ]
        return statuses, call("board/one", id=question["id"]).get("earlier_words")

    with ThreadPoolExecutor(16) as pool:
        results = list(pool.map(rewrite_both, questions))
    assert all(statuses == [200, 404] and earlier is None for statuses, earlier in results[1::2])
    replaced = "warning ".ljust(2000, "x")
    assert all(statuses == [200, 200] and earlier["text"] == replaced for statuses, earlier in results[::2])
    assert timed("board/list", words="warning")["total"] == 0

    # Of eight rewrites at once, one is saved, and it keeps just the words that they all began from.
    question, was = questions[2], "\U0001f30b" * 2000
    with ThreadPoolExecutor(RACERS) as pool:
        statuses = list(pool.map(lambda i: rewrite(question, 4, "warning", was, f"{i}" * 2000), range(RACERS)))
    [winner] = [racer for racer, status in enumerate(statuses) if status == 200]
    page = timed("board/one", id=question["id"])
    assert page["entry"]["answer"]["text"] == f"{winner}" * 2000 and page["earlier_words"]["text"] == was


def reword(question):
    wording = {"text": question["wording"], "topic": "travel"}
    change = {"was": wording, "now": wording | {"text": question["wording"].replace("open", "shut")}}
    call("tidying/reword", id=question["id"], change=change)


def check_due_list(questions):
    """Every answer is made due, at Warning, after years of daily records."""
    for number in range(2, RECORDS):
        level = "watch" if number % 100 == 50 else "warning"
        call("alert/record", last_number=number, level=level, note="x" * 500)
    with ThreadPoolExecutor(16) as pool:
        list(pool.map(reword, questions))

    assert timed("due_list/counts") == [QUESTIONS] * 3 + [QUESTIONS // 2]
    ids, warned = sorted(it["id"] for it in questions), sorted(it["id"] for it in questions[::2])
    expected = [(id, "warning") for id in warned] + [(id, "watch") for id in ids]
    expected += [(id, level) for id in ids for level in ["normal", "advisory"]]
    rows, seconds = [], []
    for page in range(1, timed("due_list/list")["page_count"] + 1):
        started = time.monotonic()
        rows += call("due_list/list", wanted_page=page)["rows"]
        seconds.append(time.monotonic() - started)
    assert [(row["answer"]["question"]["id"], row["check"]["level"]) for row in rows] == expected
    assert all(len(row["answer"]["content"]["text"]) == 2000 for row in rows)
    assert statistics.median(seconds) < 0.5, statistics.median(seconds)

    # Eight people confirm the first answer at once, and then one presses for words that have gone.
    seen = rows[0]["answer"]
    with ThreadPoolExecutor(RACERS) as pool:
        list(pool.map(lambda _: call("checks/confirm", seen=seen, chosen=["warning"]), range(RACERS)))
    assert timed("due_list/list", level="warning")["total"] == QUESTIONS // 2 - 1
    content, words = seen["content"], "\U0001f525" * 2000
    change = {"was": content, "now": content | {"text": words}}
    call("answers/update", question=seen["question"], number=seen["number"], change=change)
    assert words in send("checks/confirm", seen=seen, chosen=["warning"])[1]["message"]


def race_for_warning(pool, number):
    """Of the saves that claim Warning at once, one is kept and shown, and the rest are told why not."""
    question = app.add_question(f"Is bridge {number} open?", {})
    start_line = threading.Barrier(RACERS, timeout=60)

    def claim(racer):
        content = {"text": f"By {racer}", "levels": ["warning"]}
        start_line.wait()
        return send("answers/add", question=question, content=content)

    replies = list(pool.map(claim, range(RACERS)))
    [winner] = [racer for racer, (status, _) in enumerate(replies) if status == 200]
    refusals = [body["message"] for status, body in replies if status != 200]
    assert all("has already answered for Warning" in message for message in refusals), refusals
    assert len(call("workbench/one", id=question["id"])["answers"]) == 1
    assert call("board/one", id=question["id"])["entry"]["answer"]["text"] == f"By {winner}"


def race_for_words(pool, number):
    """Of those who reword to the longest words at once, or ask them, just one question gets them."""
    text = f"Ferry{number:03} ".ljust(200, "\U0001d160")  # This note is 12 bytes once it's normalized.
    questions = [app.add_question(f"Is boat {number}.{racer} running?", {}) for racer in range(RACERS - 1)]
    start_line = threading.Barrier(RACERS, timeout=60)

    def claim(question):
        wording = {"text": text, "topic": "travel"}
        start_line.wait()
        if question is None:
            return send("questions/ask", wording=wording)
        change = {"was": wording | {"text": question["wording"]}, "now": wording}
        return send("tidying/reword", id=question["id"], change=change)

    *rewordings, (_, asked_id) = pool.map(claim, questions + [None])
    assert all(status == 200 or text in body["message"] for status, body in rewordings), rewordings
    assert [entry["id"] for entry in call("board/list", words=f"ferry{number:03}")["entries"]] == [asked_id]

    call("tidying/take_down", seen={"id": asked_id, "wording": text, "rewordings": 0})
    assert "taken that question down" in send("questions/ask", wording={"text": text, "topic": "other"})[1]["message"]
    call("tidying/put_back", id=asked_id)


def check_races():
    with ThreadPoolExecutor(RACERS) as pool:
        for number in range(RACES):
            race_for_warning(pool, number)
            race_for_words(pool, number)


def check_punctuation():
    """At Warning, a word is found through its marks at the end of the longest answer."""
    answers = {"warning": "Halema\u02bbuma\u02bbu".rjust(2000, "\u2019"), "watch": "Pu'u O'o"}
    question = app.add_question("Is Hawai'i Belt Road open?", answers)
    assert [entry["id"] for entry in timed("board/list", words="hawaii halemaumau")["entries"]] == [question["id"]]
    assert timed("board/list", words="puu")["total"] == 0


with app:
    check()
    check_punctuation()
    check_races()
