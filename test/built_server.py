"""Starts the built server and calls it, for the scripts beside this file."""
import contextlib
import json
import os
import re
import subprocess
import tempfile
import time
import urllib.request
import uuid

URL = os.environ["URL"]
PASSWORD = "a-long-password"


class Person:
    def __init__(self):
        self.opener = urllib.request.build_opener(
            urllib.request.ProxyHandler({}), urllib.request.HTTPCookieProcessor()
        )

    def call(self, export, **arguments):
        headers = {"content-type": "application/json", "origin": URL, "idempotency-key": str(uuid.uuid4())}
        request = urllib.request.Request(f"{URL}/_calls/{export}", json.dumps(arguments).encode(), headers)
        with self.opener.open(request, timeout=60) as reply:
            return json.loads(reply.read() or "null")

    def timed(self, export, **arguments):
        start = time.monotonic()
        result = self.call(export, **arguments)
        print(f"{export}: {time.monotonic() - start:.2f} s")
        return result


def wait_for(find):
    for _ in range(300):
        if found := find():
            return found
        time.sleep(0.1)
    raise TimeoutError(open("server.log").read()[-2000:])


def is_up():
    try:
        return Person().opener.open(f"{URL}/healthz")
    except OSError:
        return None


def invited(admin, name):
    """Signs in a new manager, by the link that the server prints in place of mailing it."""
    person, email, seen = Person(), f"{name}@example.com", len(open("server.log").read())
    admin.call("people/invite", name=name, email=email, role="manager")
    code = wait_for(lambda: re.search(r"/reset#(\w+)\W", open("server.log").read()[seen:]))
    person.call("reset/set_password", code=code[1], password=PASSWORD)
    person.call("account/sign_in", email=email, password=PASSWORD)
    return person


@contextlib.contextmanager
def running(**more_settings):
    """Runs the server on an empty store, and gives its admin."""
    settings = {"SMTP": "log", "ADMIN_EMAIL": "admin@example.com", "ADMIN_PASSWORD": PASSWORD, **more_settings}
    with open("server.log", "w") as log, tempfile.TemporaryDirectory(dir=".") as data:
        env = {**os.environ, **settings, "DATA": data}
        server = subprocess.Popen([os.environ["PROGRAM"]], env=env, stdout=log, stderr=log)
        try:
            wait_for(is_up)
            admin = Person()
            admin.call("account/sign_in", email="admin@example.com", password=PASSWORD)
            yield admin
        finally:
            server.terminate()
            server.wait()
