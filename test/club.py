# What the scripts share: the built server, and members who call it.
import contextlib
import http.client
import json
import os
import re
import subprocess
import time

PORT = int(os.environ["PORT"])
PASSWORD = "a-long-password"
ASTER = dict(
    name="Aster", lights=["sun"], soils=["clay"], months=["may"], color="pink", shape="daisy"
)
BORDER = dict(name="Border", light="sun", soil="clay", blooming=[])


class Refused(Exception):
    def __init__(self, status, body):
        super().__init__(status, body)
        self.status = status


class Member:
    def __init__(self, cookie=""):
        self.cookie = cookie
        self.connection = http.client.HTTPConnection("127.0.0.1", PORT, timeout=60)

    def call(self, export, **arguments):
        headers = {"content-type": "application/json", "cookie": self.cookie}
        body = json.dumps(arguments, ensure_ascii=False).encode()
        self.connection.request("POST", "/_calls/" + export, body, headers)
        reply = self.connection.getresponse()
        text = reply.read().decode()
        if reply.status >= 300:
            raise Refused(reply.status, text)
        self.cookie = reply.getheader("set-cookie", self.cookie).split(";")[0]
        return json.loads(text) if text else None


def wait_for(find):
    for _ in range(2400):
        if found := find():
            return found
        time.sleep(0.05)
    raise TimeoutError


def wait_for_log(pattern):
    return wait_for(lambda: re.search(pattern, open("server.log").read()))


def joined(name):
    member = Member()
    details = dict(name=name, email=f"{name}@example.com", password=PASSWORD)
    member.call("account/join", **details, code=None)
    mail = wait_for_log(rf'to "{name}@example.com": "Your code to join"\n(?s:.*?)mail: +(\S+)')
    member.call("account/join", **details, code=mail[1])
    return member


# Only so many may join from one address in an hour.
def invited(admin, name):
    member, email = Member(), f"{name}@example.com"
    admin.call("people/invite", name=name, email=email, role="member")
    mail = wait_for_log(rf'to "{email}": "You.re invited"\n(?s:.*?)/reset#(\w+)')
    member.call("reset/set_password", code=mail[1], password=PASSWORD)
    member.call("account/sign_in", email=email, password=PASSWORD)
    return member


# Runs the server, and gives its admin.
@contextlib.contextmanager
def serving():
    settings = dict(SMTP="log", ADMIN_EMAIL="admin@example.com", ADMIN_PASSWORD=PASSWORD)
    with open("server.log", "w") as log:
        server = subprocess.Popen(
            [os.environ["PROGRAM"]], env=os.environ | settings, stdout=log, stderr=log
        )
    try:
        wait_for_log(r"ready \d+")
        admin = Member()
        admin.call("account/sign_in", email="admin@example.com", password=PASSWORD)
        yield admin
    finally:
        server.terminate()
        server.wait()
