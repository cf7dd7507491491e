"""Runs the built program, and calls it."""
import contextlib
import dataclasses
import json
import os
import random
import subprocess
import time
import urllib.error
import urllib.request

ADMIN_TOKEN = "the admin's token for this script"


@dataclasses.dataclass(frozen=True)
class Client:
    token: str | None
    seconds: int  # How long each of its requests may take.

    def signed_out(self):
        return dataclasses.replace(self, token=None)

    def within(self, seconds):
        return dataclasses.replace(self, seconds=seconds)

    def call(self, method, path, body=None, expected=(200, 201, 204)):
        """Sends the body as JSON, unless it's already bytes, and returns the reply's JSON."""
        request = urllib.request.Request(
            os.environ["URL"] + path,
            method=method,
            data=body if body is None or isinstance(body, bytes) else json.dumps(body).encode(),
            headers={"content-type": "application/json"}
            | ({"authorization": f"Bearer {self.token}"} if self.token else {}),
        )
        began = time.monotonic()
        try:
            reply = urllib.request.urlopen(request, timeout=60)
        except urllib.error.HTTPError as refusal:
            reply = refusal
        text = reply.read()
        took = time.monotonic() - began
        print(f"{method} {path[:50]}: {reply.status}, {len(text)} bytes, {took:.2f} s")
        assert reply.status in expected, text[:500]
        assert took < self.seconds, f"it may only take {self.seconds} s"
        return json.loads(text) if text else None


def wait_until_ready():
    for _ in range(600):
        try:
            return urllib.request.urlopen(os.environ["URL"] + "/healthz", timeout=5)
        except OSError:
            time.sleep(0.1)
    raise SystemExit("the server didn't start")


def hire(role, seconds):
    admin = Client(ADMIN_TOKEN, seconds=60)
    account = admin.call("POST", "/accounts", {"name": role, "role": role})
    return Client(admin.call("POST", f"/accounts/{account['id']}/token")["token"], seconds)


@contextlib.contextmanager
def serving(seconds_per_request):
    """Runs the program, and yields a statistician and an officer. A script draws the same numbers in every run."""
    server = subprocess.Popen([os.environ["PROGRAM"]], env=os.environ | {"ADMIN_TOKEN": ADMIN_TOKEN})
    try:
        wait_until_ready()
        random.seed(1)
        yield hire("statistician", seconds_per_request), hire("officer", seconds_per_request)
    finally:
        server.terminate()
        server.wait()
