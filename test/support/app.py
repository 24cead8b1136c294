"""Runs the built server for a script, and calls it as the page would."""
import contextlib
import http.cookiejar
import json
import os
import subprocess
import time
import urllib.error
import urllib.request
import uuid

URL = os.environ["URL"]
PASSWORD = "a-long-password"


@contextlib.contextmanager
def server():
    """Serves the folder `data`, and writes its log and its mail to `log`."""
    settings = {
        "DATA": "data",
        "STET_BEHIND_PROXY": "none",
        "ADMIN_EMAIL": "admin@example.com",
        "ADMIN_PASSWORD": PASSWORD,
        "SMTP": "log",
        "MAIL_FROM": "app@example.com",
        "SITE_URL": "https://app.example",
    }
    with open("log", "w") as log:
        process = subprocess.Popen(
            [os.environ["PROGRAM"]], env=os.environ | settings, stdout=subprocess.PIPE, stderr=log
        )
    try:
        assert process.stdout.readline().startswith(b"ready"), open("log").read()
        yield process
    finally:
        process.terminate()
        process.wait()


class Person:
    def __init__(self):
        cookies = urllib.request.HTTPCookieProcessor(http.cookiejar.CookieJar())
        self.browser = urllib.request.build_opener(urllib.request.ProxyHandler({}), cookies)
        self.slowest = {}  # in seconds, by export

    def call(self, export, **arguments):
        headers = {"content-type": "application/json", "idempotency-key": str(uuid.uuid4())}
        request = urllib.request.Request(
            f"{URL}/_calls/{export}", json.dumps(arguments).encode(), headers
        )
        began = time.monotonic()
        try:
            reply = self.browser.open(request, timeout=60).read()
        except urllib.error.HTTPError as refusal:
            raise AssertionError(f"{export}: {refusal.code} {refusal.read()}") from None
        self.slowest[export] = max(self.slowest.get(export, 0), time.monotonic() - began)
        return json.loads(reply)


def signed_in(name):
    person = Person()
    person.call("account/sign_in", email=f"{name}@example.com", password=PASSWORD)
    return person
