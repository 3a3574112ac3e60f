#!/usr/bin/env python3
"""Runs years of a large council's votes through the built server, with every text at its longest.

Each proposal's ballots are cast at once, and its result is compared with Python's exact fractions.
Most proposals have a payee, and some have too few ballots for a quorum. Some of one employer's people
declare another name for it, which a long chain of links joins to the first.
"""
import json
import os
import random
import re
import subprocess
import time
import urllib.request
from collections import Counter
from concurrent.futures import ThreadPoolExecutor
from fractions import Fraction
from pathlib import Path

URL = os.environ["URL"].rstrip("/")
LOG = Path("server.log")
PASSWORD = "a-long-password"
EMPLOYERS = ["Acme"] * 11 + ["Birch"] * 7 + ["Cedar"] * 5 + ["Dune"] * 3 + [None] * 4
PROPOSALS = 100
LINKS = 300


class Client:
    def __init__(self):
        direct = urllib.request.ProxyHandler({})
        self.opener = urllib.request.build_opener(direct, urllib.request.HTTPCookieProcessor())

    def call(self, export, **arguments):
        headers = {"content-type": "application/json", "origin": URL}
        request = urllib.request.Request(f"{URL}/_calls/{export}", json.dumps(arguments).encode(), headers)
        with self.opener.open(request, timeout=60) as reply:
            return json.load(reply)


def signed_in(email):
    client = Client()
    client.call("account/sign_in", email=email, password=PASSWORD)
    return client


def logged(pattern, count):
    """Waits until the server's log has that many matches, and returns them."""
    for _ in range(1200):
        found = re.findall(pattern, LOG.read_text(errors="replace"))
        if len(found) >= count:
            return found
        time.sleep(0.1)
    raise TimeoutError(f"the server never logged {pattern}")


def seat_council(admin):
    emails = [f"member{i}@example.com" for i in range(len(EMPLOYERS))]
    for i, email in enumerate(emails):
        admin.call("people/invite", name=f"Member {i}", email=email, role="member")
    for code in logged(r"/reset#([\w-]+)", len(emails)):
        Client().call("reset/set_password", code=code, password=PASSWORD)
    members = [signed_in(email) for email in emails]
    aliases = [str(i).ljust(100, "é") for i in range(LINKS)]
    for first, second in zip(aliases, aliases[1:] + ["Acme"]):
        admin.call("links/make", first=first, second=second)
    for i, (member, employer) in enumerate(zip(members, EMPLOYERS)):
        member.call("council/declare", seen=None, name=aliases[i] if i < 5 else employer)
    return members


def margin(choices):
    signs = {"yes": 1, "no": -1}
    votes = [(EMPLOYERS[i] or i, signs[choice]) for i, choice in enumerate(choices) if choice in signs]
    voters = Counter(group for group, _ in votes)
    return sum(sign * min(1, Fraction(2, voters[group])) for group, sign in votes)


def capped(indexes):
    """Returns how much each group that's among those members counts toward a quorum."""
    return [min(2, size) for size in Counter(EMPLOYERS[i] or i for i in indexes).values()]


def result(choices, eligible):
    turnout = capped(i for i in eligible if choices[i])
    if 2 * sum(turnout) <= sum(capped(eligible)) or len(turnout) < 2:
        return "no_quorum"
    return "passed" if margin(choices) > 0 else "failed"


def hold_vote(admin, members, choices, payee, lacks_quorum):
    terms = {"title": "é" * 120, "amount": 1_000_000_000, "details": "é" * 10_000}
    if payee:
        terms["payee"] = {"organization": payee.upper().ljust(96, ",") + " Inc"}
    draft = members[0].call("drafts/add", terms=terms)
    number = members[0].call("voting/open", seen={"id": draft, "terms": terms})

    def vote(member, choice):
        ballot = {"choice": choice, "reason": "é" * 1_000}
        if choice:
            member.call("voting/vote", number=number, change={"was": None, "now": ballot})

    with ThreadPoolExecutor(8) as pool:
        list(pool.map(vote, members, choices))
    blocs = admin.call("proposals/one", number=number)["summary"]["blocs"]
    admin.call("voting/close", number=number, seen={"blocs": blocs, "lacks_quorum": lacks_quorum}, note="é" * 1_000)


def check():
    admin = signed_in("admin@example.com")
    members = seat_council(admin)
    chance, expected = random.Random(1), []
    for _ in range(PROPOSALS):
        payee, absence = chance.choice([None, "Acme", "Dune", "Elm"]), chance.choice([0, 0, 10])
        eligible = [i for i, employer in enumerate(EMPLOYERS) if not payee or employer != payee]
        drawn = chance.choices(["yes", "no", "abstain", None], [2, 2, 1, absence], k=len(members))
        choices = [choice if i in eligible else None for i, choice in enumerate(drawn)]
        expected.append(result(choices, eligible))
        hold_vote(admin, members, choices, payee, expected[-1] == "no_quorum")

    assert set(expected) == {"passed", "failed", "no_quorum"}
    record = Client().call("proposals/list")
    assert [summary["status"] for summary in reversed(record)] == expected
    assert Client().call("funds/balance")["approved"] == expected.count("passed") * 1_000_000_000


def main():
    settings = {"ADMIN_EMAIL": "admin@example.com", "ADMIN_PASSWORD": PASSWORD, "SMTP": "log"}
    with LOG.open("w") as log:
        server = subprocess.Popen([os.environ["PROGRAM"]], env=os.environ | settings, stdout=log, stderr=log)
    try:
        logged(r"ready \d+", 1)
        check()
    finally:
        server.terminate()
        server.wait()


main()
