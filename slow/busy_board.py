#!/usr/bin/env python3
"""The trial behind README.md's figures: many open pages, and then a new level. It takes 15 minutes.

    stet build && slow/busy_board.py tmp/main

Most pages are simulated, and make the requests that a real one does. The rest are tabs in Chromium,
each with a search, and it fails if one of those passes off the old level for over 45 seconds.
"""
import asyncio
import json
import os
import resource
import statistics
import sys
import time
from concurrent.futures import ThreadPoolExecutor
from urllib.parse import quote

sys.path.insert(0, os.path.join(os.path.dirname(os.path.abspath(__file__)), "../test/helpers"))
from built_app import App
from chromium import Chromium

PORT, PAGES, TABS = int(os.environ.get("PORT", 8311)), 3000, 20
OPENING_TIME, WATCHING_TIME = 30, 60

# Text that isn't ASCII takes several times as long to search.
ENGLISH, JAPANESE = "The road is closed beyond the bridge. ", "橋の先の道路は閉鎖されています。"

# Cores, questions, an answer's length and language, searches, and whether someone saves every second.
TRIALS = [
    (4, 300, 400, ENGLISH, 600, False),
    (4, 300, 400, ENGLISH, 600, True),
    (4, 2000, 2000, ENGLISH, 0, False),
    (4, 2000, 2000, ENGLISH, 600, False),
    (4, 2000, 2000, ENGLISH, 600, True),
    (4, 2000, 2000, JAPANESE, 600, True),
    (1, 2000, 2000, JAPANESE, 600, True),
]


class Connection:
    streams = None

    async def post(self, path, seconds, body="", headers=""):
        """Returns the reply's body, or none if it's refused or late."""
        try:
            return await asyncio.wait_for(self.exchange(path, body, headers), seconds)
        except (OSError, EOFError, asyncio.TimeoutError):
            self.close()

    async def exchange(self, path, body, headers):
        self.streams = self.streams or await asyncio.open_connection("127.0.0.1", PORT)
        reader, writer = self.streams
        head = f"host: 127.0.0.1\r\ncontent-type: application/json\r\ncontent-length: {len(body)}\r\n{headers}"
        writer.write(f"POST /_calls/{path} HTTP/1.1\r\n{head}\r\n{body}".encode())
        reply = await reader.readuntil(b"\r\n\r\n")
        content = await reader.readexactly(int(reply.split(b"content-length: ")[1].split(b"\r")[0]))
        return content.decode() if reply.startswith(b"HTTP/1.1 200") else None

    def close(self):
        if self.streams:
            self.streams[1].close()
        self.streams = None


class Page:
    def __init__(self, words):
        self.arguments = json.dumps({"words": words, "order": "most_followed", "wanted_page": 1})
        self.updates, self.checks, self.fallback = Connection(), Connection(), Connection()
        self.new_level_at, self.is_left_out = None, False

    async def stay_open(self, delay):
        await asyncio.sleep(delay)
        try:
            await asyncio.gather(self.follow_changes(), self.keep_checking(), self.ask_if_left_out())
        finally:
            for connection in [self.updates, self.checks, self.fallback]:
                connection.close()

    def show(self, board):
        if board and '"level":"warning"' in board:
            self.new_level_at = self.new_level_at or time.monotonic()

    async def follow_changes(self):
        queries = [("account/me", "{}"), ("alert/latest_number", "{}"), ("board/list", self.arguments), ("following/ids", "{}")]
        stamp, versions = "none", ["none"] * len(queries)
        while True:
            listed = ",".join(
                f"{quote('/_calls/' + name, safe='')} {quote(arguments)} {version}"
                for (name, arguments), version in zip(queries, versions)
            )
            headers = f"stet-owner: \r\nprefer: wait=25\r\nstet-stamp: {stamp}\r\nstet-queries: {listed}\r\n"
            reply = await self.updates.post("live", 30, headers=headers)
            stamp, *parts = reply.split("\x1e") if reply else [stamp] + [""] * len(queries)
            versions = [part.split(" ")[1] if part.startswith("200") else old for part, old in zip(parts, versions)]
            self.is_left_out = parts[2] == ""
            self.show(parts[2])
            await asyncio.sleep(2 if "" in parts else 0.25)

    async def ask_if_left_out(self):
        while True:
            if self.is_left_out:
                self.show(await self.fallback.post("board/list", 8, self.arguments))
            await asyncio.sleep(2)

    async def keep_checking(self):
        while True:
            await asyncio.sleep(20 if await self.checks.post("alert/latest_number", 10, "{}") else 2)


def fill(app, count, length, sentence):
    answers = {level: f"{level} {sentence * length}"[:length] for level in ["watch", "warning"]}
    with ThreadPoolExecutor(16) as pool:
        texts = [f"Is road {number:04} open? ".ljust(200, "x") for number in range(count)]
        return list(pool.map(lambda text: app.add_question(text, answers), texts))


async def keep_saving(app, question_id):
    for turn in range(OPENING_TIME + 10 * WATCHING_TIME):
        await asyncio.to_thread(app.send, "following/set", id=question_id, is_following=turn % 2 == 0)
        await asyncio.sleep(1)


def open_tabs(app, browser):
    tabs = [browser.new_tab() for _ in range(TABS)]
    for number, tab in enumerate(tabs):
        tab.open(f"{app.url}?search=open+{number:04}")
        time.sleep(OPENING_TIME / TABS / 2)
    return tabs


def watch(tabs, recorded_at):
    """Returns when a tab last showed the old level as current, and how many warned."""
    last_misled, warned = 0, set()
    while (elapsed := time.monotonic() - recorded_at) < WATCHING_TIME:
        for tab in tabs:
            text = tab.text()
            if "The alert level may have changed." in text:
                warned.add(tab)
            if "ALERT LEVEL 3 OF 4" in text or "Answer for Watch" in text:
                last_misled = elapsed
        time.sleep(0.5)
    return last_misled, len(warned)


async def run(app, browser, count, length, sentence, searches, is_saving):
    questions = fill(app, count, length, sentence)
    app.call("alert/record", last_number=0, level="watch", note="")
    pages = [Page(f"road {n // 5:04}" if n % 5 == 0 and n // 5 < searches else "") for n in range(PAGES)]
    tasks = [asyncio.create_task(page.stay_open(OPENING_TIME * n / PAGES)) for n, page in enumerate(pages)]
    tabs, _ = await asyncio.gather(asyncio.to_thread(open_tabs, app, browser), asyncio.sleep(OPENING_TIME))
    if is_saving:
        tasks.append(asyncio.create_task(keep_saving(app, questions[-1]["id"])))
    await asyncio.sleep(10)

    pressed_at = time.monotonic()
    await asyncio.to_thread(app.call, "alert/record", last_number=1, level="warning", note="")
    saving_time = time.monotonic() - pressed_at
    last_misled, warned = await asyncio.to_thread(watch, tabs, pressed_at)
    for task in tasks:
        task.cancel()

    delays = [(page.new_level_at or float("inf")) - pressed_at for page in pages]
    print(
        f"{count} questions, {length} characters of {sentence[:8]!r}, {searches} searches, saves: {is_saving}\n"
        f"  The record took {saving_time:.1f} s. Half of the pages had it in {statistics.median(delays):.1f} s and all in"
        f" {max(delays):.1f} s, and {sum(delay > 45 for delay in delays)} not in 45 s.\n"
        f"  Of {TABS} real tabs, {warned} warned, and the last showed the old level as current at {last_misled:.1f} s.",
        flush=True,
    )
    return last_misled <= 45


def passes(cores, *trial):
    print(f"Cores: {cores}", flush=True)
    with App(os.path.abspath(sys.argv[1]), PORT, STET_CORES=str(cores)) as app, Chromium() as browser:
        return asyncio.run(run(app, browser, *trial))


resource.setrlimit(resource.RLIMIT_NOFILE, (resource.getrlimit(resource.RLIMIT_NOFILE)[1],) * 2)
sys.exit(0 if all([passes(*trial) for trial in TRIALS]) else "A tab passed off the old level for over 45 seconds.")
