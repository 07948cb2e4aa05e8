#!/usr/bin/env python3
"""Opens the board in Chromium with its script held up, refused or turned off, and records Warning.

The server draws the first screen, so such a page shows a level and has nothing to check it with.
"""
import os
import shutil
import sys
import time

sys.path.insert(0, os.path.join(os.path.dirname(os.path.abspath(__file__)), "helpers"))
from built_app import App
from chromium import Chromium

WARNING = "The alert level may have changed."


def check(app, browser):
    app.add_question("Is the water safe?", {"watch": "Boil it.", "warning": "Don't drink it."})
    app.call("alert/record", last_number=0, level="watch", note="")
    healthy, held, refused, scriptless = (browser.new_tab() for _ in range(4))
    held.send("Fetch.enable", patterns=[{"urlPattern": "*.js"}])
    refused.send("Network.enable")
    refused.send("Network.setBlockedURLs", urls=["*.js"])
    scriptless.send("Emulation.setScriptExecutionDisabled", value=True)
    scriptless.send("Emulation.setEmulatedMedia", features=[{"name": "prefers-reduced-motion", "value": "reduce"}])
    for tab in [healthy, refused, scriptless, held]:
        tab.open(app.url)
        tab.wait_for("Boil it.")
        assert WARNING not in tab.text()

    app.call("alert/record", last_number=1, level="warning", note="")
    time.sleep(44)
    assert "Don't drink it." in healthy.text() and WARNING not in healthy.text()
    for tab in [held, scriptless]:
        assert WARNING in tab.text() and "Boil it." not in tab.text() and "Watch" not in tab.text(), tab.text()

    # A page whose script is refused reloads itself once, and so may have the new level.
    assert "Boil it." not in refused.text(), refused.text()

    scriptless.evaluate("document.querySelector('summary').click()")
    assert "Boil it." in scriptless.text() and WARNING in scriptless.text()

    held.send("Fetch.disable")
    held.wait_for("Don't drink it.")
    assert WARNING not in held.text()


if not shutil.which("chromium"):
    with open(os.environ["SKIP_FILE"], "w") as reason:
        reason.write("Chromium isn't installed")
    sys.exit()

with App(os.environ["PROGRAM"], int(os.environ["PORT"])) as app, Chromium() as browser:
    check(app, browser)
