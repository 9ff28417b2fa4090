#!/usr/bin/env python3
# Anyone can join, so one account floods the built server, and the club has to be able to clear up.
# A flood has to be too large to undo in one change of the store, which takes at most 64 MiB.
import http.client
import json
import os
import re
import subprocess
import sys
import time
from concurrent.futures import ThreadPoolExecutor

PORT = int(os.environ["PORT"])
PASSWORD = "a-long-password"
ASTER = dict(
    name="Aster", lights=["sun"], soils=["clay"], months=["may"], color="pink", shape="daisy"
)
BORDER = dict(name="Border", light="sun", soil="clay", blooming=[])


class Refused(Exception):
    def __init__(self, status, body):
        super().__init__(status, body)
        self.status = status


class Member:
    def __init__(self, cookie=""):
        self.cookie = cookie
        self.connection = http.client.HTTPConnection("127.0.0.1", PORT, timeout=60)

    def call(self, export, **arguments):
        headers = {"content-type": "application/json", "cookie": self.cookie}
        body = json.dumps(arguments, ensure_ascii=False).encode()
        self.connection.request("POST", "/_calls/" + export, body, headers)
        reply = self.connection.getresponse()
        text = reply.read().decode()
        if reply.status >= 300:
            raise Refused(reply.status, text)
        self.cookie = reply.getheader("set-cookie", self.cookie).split(";")[0]
        return json.loads(text) if text else None


def wait_for(find):
    for _ in range(2400):
        if found := find():
            return found
        time.sleep(0.05)
    raise TimeoutError


def wait_for_log(pattern):
    return wait_for(lambda: re.search(pattern, open("server.log").read()))


def joined(name):
    member = Member()
    details = dict(name=name, email=f"{name}@example.com", password=PASSWORD)
    member.call("account/join", **details, code=None)
    mail = wait_for_log(rf'to "{name}@example.com": "Your code to join"\n(?s:.*?)mail: +(\S+)')
    member.call("account/join", **details, code=mail[1])
    return member


# Takes the step `count` times over several connections, each of which stops if it's refused.
def flood(member, count, step):
    def work(_):
        same_member = Member(member.cookie)
        for _ in range(count // 16):
            try:
                step(same_member)
            except Refused as refusal:
                assert refusal.status < 500, refusal
                return

    with ThreadPoolExecutor(16) as pool:
        list(pool.map(work, range(16)))


def a_flood_of_offers(admin):
    mal = joined("mal")
    details = dict(plant=ASTER, quantity=1, note="🌸" * 1000)
    flood(mal, 18_000, lambda member: member.call("offers/add", details=details))
    assert mal.call("offers/mine")

    [person] = [it for it in admin.call("people/list") if it["name"] == "mal"]
    admin.call("people/set_disabled", id=person["id"], is_disabled=True)
    assert admin.call("offers/available") == []


# Every offer matches every notice, and there are too many notices to match in one change.
def a_flood_of_notices(poster_count=55):
    wish = dict(months=["may"], note="🌸" * 200)
    names = [f"poster{i}" for i in range(poster_count)]
    for name in names:
        poster = joined(name)
        for _ in range(20):
            poster.call("wanted/post", bed_id=poster.call("beds/add", bed=BORDER), wish=wish)

    bo = joined("bo")
    for _ in range(500):
        bo.call("offers/add", details=dict(plant=ASTER, quantity=1, note=""))
    board = bo.call("wanted/board")
    assert (len(board["notices"]), len(board["own_offers"])) == (20 * poster_count, 500)

    def mailed():
        mail = r'to "(\w+)@example.com": "bo is offering Aster for your wanted notice"'
        return sorted(re.findall(mail, open("server.log").read()))

    wait_for(lambda: len(mailed()) >= 5 * poster_count)
    assert mailed() == sorted(names * 5)


# This takes minutes, so it's run by slow/flood_of_requests.sh.
def a_flood_of_requests():
    gil, mo = joined("gil"), joined("mo")
    offer_id = gil.call("offers/add", details=dict(plant=ASTER, quantity=1, note=""))

    def ask(member):
        bed_id = member.call("beds/add", bed=BORDER)
        member.call(
            "requests/ask", bed_id=bed_id, offer_id=offer_id, seen=ASTER, quantity=1, message=None
        )

    flood(mo, 120_000, ask)
    assert gil.call("request_lists/to_do")["as_giver"] == 120_000

    gil.call("offers/withdraw", id=offer_id, seen=ASTER)
    wait_for(lambda: mo.call("request_lists/to_do")["as_asker"] == 120_000)
    assert {it["status"] for it in gil.call("request_lists/mine", side="giver")} == {"closed"}


def main():
    settings = dict(SMTP="log", ADMIN_EMAIL="admin@example.com", ADMIN_PASSWORD=PASSWORD)
    with open("server.log", "w") as log:
        server = subprocess.Popen(
            [os.environ["PROGRAM"]], env=os.environ | settings, stdout=log, stderr=log
        )
    try:
        wait_for_log(r"ready \d+")
        admin = Member()
        admin.call("account/sign_in", email="admin@example.com", password=PASSWORD)
        if sys.argv[1:] == ["requests"]:
            a_flood_of_requests()
        else:
            a_flood_of_offers(admin)
            a_flood_of_notices()
    finally:
        server.terminate()
        server.wait()


main()
