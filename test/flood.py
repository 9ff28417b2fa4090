#!/usr/bin/env python3
# Anyone can join, so one account floods the built server, and the club has to be able to clear up.
# A flood has to be too large to undo in one change of the store, which takes at most 64 MiB.
import re
import sys
import time
from concurrent.futures import ThreadPoolExecutor

from club import ASTER, BORDER, Member, Refused, invited, joined, serving, wait_for


# Takes the step `count` times over several connections, each of which stops if it's refused.
def flood(member, count, step):
    def work(_):
        same_member = Member(member.cookie)
        for _ in range(count // 16):
            try:
                step(same_member)
            except Refused as refusal:
                assert refusal.status < 500, refusal
                return

    with ThreadPoolExecutor(16) as pool:
        list(pool.map(work, range(16)))


def a_flood_of_offers(admin):
    mal = joined("mal")
    details = dict(plant=ASTER, quantity=1, note="🌸" * 1000)
    flood(mal, 18_000, lambda member: member.call("offers/add", details=details))
    assert mal.call("offers/mine")

    [person] = [it for it in admin.call("people/list") if it["name"] == "mal"]
    admin.call("people/set_disabled", id=person["id"], is_disabled=True)
    assert admin.call("offers/available") == []


# One member tries for 70,000 of each, at their largest, and gets just the day's allowance.
def a_flood_of_messages_and_requests():
    # The allowances start afresh at midnight.
    wait_for(lambda: time.time() % 86_400 < 86_400 - 60)
    cy, max_ = joined("cy"), joined("max")
    offer_id = cy.call("offers/add", details=dict(plant=ASTER, quantity=1, note=""))
    text = "🌸" * 1000

    def ask(member):
        bed_id = member.call("beds/add", bed=BORDER | dict(name="🌸" * 60))
        member.call("requests/ask", bed_id=bed_id, offer_id=offer_id, seen=ASTER, message=text)

    flood(max_, 70_000, ask)
    requests = cy.call("request_lists/mine", side="giver")
    assert len(requests) == len(max_.call("beds/mine")) == 100

    id = requests[0]["id"]
    flood(max_, 70_000, lambda member: member.call("messages/send", id=id, text=text))
    cy.call("messages/send", id=id, text="Enough")
    assert len(cy.call("messages/thread", id=id)["entries"]) == 1 + 200 + 1


# Every offer matches every notice, and there are too many notices to match in one change.
def a_flood_of_notices(poster_count=55):
    wish = dict(months=["may"], note="🌸" * 200)
    names = [f"poster{i}" for i in range(poster_count)]
    for name in names:
        poster = joined(name)
        for _ in range(20):
            poster.call("wanted/post", bed_id=poster.call("beds/add", bed=BORDER), wish=wish)

    bo = joined("bo")
    for _ in range(500):
        bo.call("offers/add", details=dict(plant=ASTER, quantity=1, note=""))
    board = bo.call("wanted/board")
    assert (len(board["notices"]), len(board["own_offers"])) == (20 * poster_count, 500)

    def mailed():
        mail = r'to "(\w+)@example.com": "bo is offering Aster for your wanted notice"'
        return sorted(re.findall(mail, open("server.log").read()))

    wait_for(lambda: len(mailed()) >= 5 * poster_count)
    assert mailed() == sorted(names * 5)


# This takes minutes, so it's run by slow/flood_of_requests.sh. Each asker makes 100.
def a_flood_of_requests(admin):
    gil = joined("gil")
    offer_id = gil.call("offers/add", details=dict(plant=ASTER, quantity=1, note=""))
    askers = [invited(admin, f"asker{i}").cookie for i in range(1_200)]

    def ask(cookie):
        member = Member(cookie)
        for _ in range(100):
            bed_id = member.call("beds/add", bed=BORDER)
            member.call("requests/ask", bed_id=bed_id, offer_id=offer_id, seen=ASTER, quantity=1)

    with ThreadPoolExecutor(16) as pool:
        list(pool.map(ask, askers))
    gil = Member(gil.cookie)  # The server has closed his idle connection.
    assert gil.call("request_lists/to_do")["as_giver"] == 120_000

    gil.call("offers/withdraw", id=offer_id, seen=ASTER)
    for cookie in askers:
        asker = Member(cookie)
        wait_for(lambda: asker.call("request_lists/to_do")["as_asker"] == 100)
    assert {it["status"] for it in gil.call("request_lists/mine", side="giver")} == {"closed"}


with serving() as admin:
    if sys.argv[1:] == ["requests"]:
        a_flood_of_requests(admin)
    else:
        a_flood_of_offers(admin)
        a_flood_of_messages_and_requests()
        a_flood_of_notices()
