#!/usr/bin/env python3
"""Publishes a whole Ramadan for 1,000 people on the built server, and checks every sheet.

One more person first withdraws the whole month. It then changes all of the others' shifts at once,
four times, which leaves them all on duty without a place.
"""
import collections
import datetime
import http.cookiejar
import json
import os
import subprocess
import time
import urllib.request
import uuid

DESKS, PEOPLE_AT_EACH, LIMIT, DAYS, BREAK_MINUTES = 10, 100, 18, 30, 20
URL = os.environ["URL"].rstrip("/")
browser = urllib.request.build_opener(urllib.request.HTTPCookieProcessor(http.cookiejar.CookieJar()))


def call(export, **arguments):
    headers = {"Content-Type": "application/json", "Idempotency-Key": str(uuid.uuid4()), "Origin": URL}
    request = urllib.request.Request(f"{URL}/_calls/{export}", json.dumps(arguments).encode(), headers)
    with browser.open(request, timeout=60) as reply:
        return json.loads(reply.read() or "null")


def wait_until_serving():
    for _ in range(300):
        try:
            return browser.open(f"{URL}/healthz", timeout=5).close()
        except OSError:
            time.sleep(0.1)
    raise SystemExit("The server didn't start.")


def set_up_hotel(first_date):
    call("days/add", first_date=str(first_date), sunsets="18:00\n" * DAYS, break_minutes=BREAK_MINUTES)
    for desk in range(DESKS):
        desk_id = call("desks/add", details={"name": f"Desk {desk}", "usual_limit": LIMIT})
        for person in range(PEOPLE_AT_EACH):
            name = f"Mohammed Abdul Rahman {desk}-{person}"
            person_id = call("people/add_without_account", name=name, desk_id=desk_id)
            call("desk_requests/ask_for_open_days", person_id=person_id)


def withdraw_own_month():
    own_id = next(person["id"] for person in call("people/list") if person["role"] == "admin")
    call("people/set_desk", id=own_id, desk_id=call("desks/list")[0]["id"])
    call("requests/ask_for_open_days")
    answer = call("requests/withdraw_run", first_date="0000-01-01", last_date="9999-12-31")
    assert answer == {"count": DAYS, "kept": []}
    assert all(day.get("choice") is None for day in call("my_breaks/overview")["days"])
    call("people/set_desk", id=own_id, desk_id=None)


def check_desk(places, waited):
    assert len({place["person_id"] for place in places}) == PEOPLE_AT_EACH
    assert max(collections.Counter(place["turn"]["wave"] for place in places).values()) == LIMIT
    in_order = [waited[place["person_id"]] for place in sorted(places, key=lambda place: place["turn"]["wave"])]
    assert in_order == sorted(in_order, reverse=True)


def publish_month(first_date):
    waited = collections.Counter()
    for day in range(DAYS):
        date = str(first_date + datetime.timedelta(days=day))
        call("sheets/publish", seen=call("sheets/page", date=date)["sheet"])
        for desk in call("sheets/page", date=date)["sheet"]["desks"]:
            check_desk(desk["places"], waited)
            for place in desk["places"]:
                waited[place["person_id"]] += place["turn"]["wave"] * BREAK_MINUTES

    assert len(waited) == DESKS * PEOPLE_AT_EACH
    assert {tally["id"]: tally["history"]["waited"] for tally in call("waiting/tallies")} == waited


def set_everyones_hours(first_date, hours):
    """Returns how many breaks were to have each kind of outcome."""
    change = {
        "person_ids": [tally["id"] for tally in call("waiting/tallies")],
        "first_date": str(first_date),
        "last_date": str(first_date + datetime.timedelta(days=DAYS)),
        "weekdays": [1, 2, 3, 4, 5, 6, 7],
        "hours": hours,
    }
    preview = call("roster/preview", change=change)
    assert call("roster/set", change=change, confirmed=preview["digest"]) == DAYS
    outcomes = (effect["outcome"] for effect in preview["effects"])
    return collections.Counter(outcome if isinstance(outcome, str) else min(outcome) for outcome in outcomes)


def total_wait():
    return sum(tally["history"]["waited"] for tally in call("waiting/tallies"))


def change_shifts(first_date):
    after_sunset, published_wait = DAYS * DESKS * (PEOPLE_AT_EACH - LIMIT), total_wait()
    short_shift = {"shift": {"start": "10:00", "end": "18:10"}}
    assert set_everyones_hours(first_date, short_shift) == {"end_of_shift": after_sunset}
    assert total_wait() == after_sunset * 10
    assert set_everyones_hours(first_date, "unset") == {"placed_at": after_sunset}
    assert total_wait() == published_wait
    assert set_everyones_hours(first_date, "off") == {"comes_off": DAYS * DESKS * PEOPLE_AT_EACH}
    assert total_wait() == 0
    assert set_everyones_hours(first_date, "unset") == {}


def give_a_place(date):
    desks = call("sheets/page", date=date)["sheet"]["desks"]
    assert [len(desk["unplaced"]) for desk in desks] == [PEOPLE_AT_EACH] * DESKS
    colleagues = call("desk_requests/list", date=date, desk_id=desks[0]["id"])
    assert [colleague["choice"] for colleague in colleagues] == ["iftar"] * PEOPLE_AT_EACH
    call("desk_requests/ask", date=date, person_id=colleagues[0]["id"], choice="iftar")
    desk = call("sheets/page", date=date)["sheet"]["desks"][0]
    assert (len(desk["places"]), len(desk["unplaced"])) == (1, PEOPLE_AT_EACH - 1)


settings = {"ADMIN_EMAIL": "admin@example.com", "ADMIN_PASSWORD": str(uuid.uuid4())}
server = subprocess.Popen([os.environ["PROGRAM"]], env=os.environ | settings)
try:
    wait_until_serving()
    call("account/sign_in", email=settings["ADMIN_EMAIL"], password=settings["ADMIN_PASSWORD"])
    start = datetime.date.today() + datetime.timedelta(days=2)
    set_up_hotel(start)
    withdraw_own_month()
    publish_month(start)
    change_shifts(start)
    give_a_place(str(start))
finally:
    server.terminate()
    server.wait()
