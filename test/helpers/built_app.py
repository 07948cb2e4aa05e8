"""The built server, on an empty folder, with its admin signed in."""
import http.client
import json
import os
import subprocess
import tempfile
import time
import uuid

ADMIN = {"email": "admin@example.com", "password": "a-long-password"}


class App:
    def __init__(self, program, port, **settings):
        self.program, self.port, self.settings = program, port, settings
        self.url, self.cookie = f"http://127.0.0.1:{port}/", ""

    def __enter__(self):
        self.data = tempfile.TemporaryDirectory()
        settings = {"ADMIN_EMAIL": ADMIN["email"], "ADMIN_PASSWORD": ADMIN["password"]}
        settings |= {"PORT": str(self.port), "DATA": self.data.name} | self.settings
        self.server = subprocess.Popen([self.program], env=os.environ | settings, stderr=subprocess.DEVNULL)
        for _ in range(300):
            try:
                self.call("account/sign_in", **ADMIN)
                return self
            except ConnectionRefusedError:
                time.sleep(0.1)
        self.__exit__()
        raise SystemExit("the server didn't start")

    def __exit__(self, *_):
        self.server.terminate()
        self.server.wait()
        self.data.cleanup()

    def send(self, export, **arguments):
        """Returns the reply's status and its body."""
        connection = http.client.HTTPConnection("127.0.0.1", self.port, timeout=60)
        headers = {"content-type": "application/json", "idempotency-key": uuid.uuid4().hex}
        headers["cookie"] = self.cookie
        connection.request("POST", f"/_calls/{export}", json.dumps(arguments), headers)
        reply = connection.getresponse()
        body = reply.read()
        connection.close()
        self.cookie = reply.getheader("set-cookie", self.cookie).split(";")[0]
        return reply.status, json.loads(body)

    def call(self, export, **arguments):
        status, body = self.send(export, **arguments)
        assert status == 200, (export, status, body)
        return body

    def add_question(self, text, answers):
        """`answers` has the words for each level that's answered."""
        id = self.call("questions/ask", wording={"text": text, "topic": "travel"})
        question = {"id": id, "wording": text, "rewordings": 0}
        for level, words in answers.items():
            self.call("answers/add", question=question, content={"text": words, "levels": [level]})
        return question
