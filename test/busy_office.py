#!/usr/bin/env python3
"""Fills the built server with a large agency's festival, and checks its call lists, sheets, searches and refusals."""
import datetime
import json
import os
import subprocess
import time
import urllib.error
import urllib.request
import uuid

SHOWS, NIGHTS, CRITICS = 20, 26, 400
LOGIN = {"email": "pat@example.com", "password": "a long password"}

# The run starts next week, so the answers don't depend on the time of day.
DAYS = [str(datetime.date.today() + datetime.timedelta(7 + night)) for night in range(NIGHTS)]
browser = urllib.request.build_opener(urllib.request.HTTPCookieProcessor())


def call(export, **arguments):
    url = os.environ["URL"]
    headers = {"Content-Type": "application/json", "Origin": url, "Idempotency-Key": str(uuid.uuid4())}
    request = urllib.request.Request(f"{url}/_calls/{export}", json.dumps(arguments).encode(), headers)
    return json.loads(browser.open(request, timeout=30).read() or "null")


def timed(export, **arguments):
    started = time.monotonic()
    result = call(export, **arguments)
    print(f"{export} took {(time.monotonic() - started) * 1000:.0f} ms")
    return result


def refusal(export, **arguments):
    started = time.monotonic()
    try:
        call(export, **arguments)
    except urllib.error.HTTPError as error:
        print(f"{export} was refused in {(time.monotonic() - started) * 1000:.0f} ms")
        return json.loads(error.read())["message"]
    raise SystemExit(f"{export} went through.")


def wait_for_server():
    for _ in range(300):
        try:
            return urllib.request.urlopen(os.environ["URL"] + "/healthz")
        except OSError:
            time.sleep(0.1)
    raise SystemExit("The server didn't start.")


def add_show(number):
    show_id = call("shows/add", details={"title": f"Show {number}", "venue": "", "minutes": 60})
    call("performances/add", show_id=show_id, days=DAYS, start_time="19:30")
    return show_id


def add_critic(number):
    """Returns what the critic should be worth."""
    first_night, days_to_publish = number % NIGHTS, number % 7
    call("critics/add", details={
        "name": f"Critic {number}",
        "outlet": "",
        "days_to_publish": days_to_publish,
        "free_days": DAYS[first_night:],
        "contact": {"phone": f"+44 (0)7700 900{number:03}", "email": f"critic{number}@example.com"},
    })
    return max(0, NIGHTS - 1 - first_night - days_to_publish)


def figures(row):
    """A call list row's value and "chase until" time."""
    return (0, None) if row["outlook"] in ("ask_for_dates", "give_up") else tuple(row["outlook"]["chase"])


def check_sheet(show_id, calls):
    """Nobody holds anyone, so Not taken has all the critics who are worth something."""
    started = time.monotonic()
    rows = timed("call_sheet/rows", whose="untaken")
    assert time.monotonic() - started < 1
    worthwhile = [row for row in calls if figures(row)[0] > 0]
    assert [row["card"]["id"] for row in rows] == [row["card"]["id"] for row in worthwhile]
    for row, listed in zip(rows, worthwhile):
        assert [(it["value"], it["chase_until"]) for it in row["agenda"]["invitations"]] == [figures(listed)] * SHOWS

    # All but the last are put off until the morning of the first night.
    morning = f"{DAYS[0]}T08:00:00Z"
    for row in rows[:-1]:
        call("ring_backs/set", critic_id=row["card"]["id"], seen=None, at=morning)
    headings = [row["heading"] for row in timed("call_sheet/rows", whose="untaken")]
    assert headings == ["to_invite"] + ["later"] * (len(rows) - 1)
    for show in timed("shows/list") + [timed("shows/one", id=show_id)]:
        assert [it["critic_id"] for it in show["next_calls"]] == [rows[-1]["card"]["id"]]
    assert len(timed("ring_backs/costs", critic_id=rows[0]["card"]["id"], at=morning)) == SHOWS


def check_search():
    """Each of these finds everyone, including those who are on no sheet."""
    on_sheet = {row["card"]["id"]: row for row in call("call_sheet/rows", whose="untaken")}
    for typed in ["CRITIC", "07700-900", "@example.com"]:
        started = time.monotonic()
        rows = timed("call_sheet/find", typed=typed)
        assert time.monotonic() - started < 1
        assert [row["card"]["name"] for row in rows] == sorted(f"Critic {n}" for n in range(CRITICS))
        assert {row["card"]["id"]: row for row in rows if "heading" in row} == on_sheet

    for typed in ["07700 900123", "447700900123", "0044 7700.900.123"]:
        assert [row["card"]["name"] for row in timed("call_sheet/find", typed=typed)] == ["Critic 123"]
    for typed in ["é0 " * 10_000, "44.123456789/" * 3_000]:
        assert timed("call_sheet/find", typed=typed) == []


def check_no_dates_and_team(show_id):
    """The publicist takes every critic, and clears the dates of half."""
    critics = call("critics/list")
    for critic in critics:
        call("holds/take_on", critic_id=critic["id"])
    assert [person["critics_held"] for person in timed("people/list")] == [CRITICS]

    for critic in critics[::2]:
        call("critics/set_dates", id=critic["id"], change={"was": critic["free_days"], "now": []})
    calls = timed("call_list/for_show", show_id=show_id)["calls"]
    to_ask = [row["card"]["name"] for row in calls if row["outlook"] == "ask_for_dates"]
    assert to_ask == sorted(critic["name"] for critic in critics[::2])


def book_and_cancel(show_id, critic_ids):
    """Books the critics for the show's last night, and cancels that."""
    starts = call("performances/calendar", show_id=show_id)["listings"][-1]["starts"]
    for critic_id in critic_ids:
        seen = {"critic_id": critic_id, "show_id": show_id, "stage": "open"}
        call("invitations/book", seen=seen, starts=starts)
    call("performances/cancel", seen=call("performances/calendar", show_id=show_id)["listings"][-1])


def check_reminders(show_ids):
    critics = call("critics/list")
    show_id, critic = show_ids[0], critics[0]
    book_and_cancel(show_id, [each["id"] for each in critics])
    for other_id in show_ids[1:]:
        book_and_cancel(other_id, [critic["id"]])

    names = ", ".join(sorted(each["name"] for each in critics))
    assert refusal("shows/delete", id=show_id, seen_title="Show 0").endswith(f": {names}.")
    titles = ", ".join(sorted(f"Show {number}" for number in range(SHOWS)))
    assert refusal("critics/delete", id=critic["id"], seen_name=critic["name"]).endswith(f": {titles}.")

    # This brings the show to its limit of 200 performances.
    past = [str(datetime.date.today() - datetime.timedelta(2 + day)) for day in range(200 - NIGHTS)]
    call("performances/add", show_id=show_id, days=past, start_time="19:30")
    steps = timed("reviews/first_steps", critic_id=critic["id"], show_id=show_id)
    assert len(steps) == len(past)
    standings = [row["standing"] for row in call("call_list/for_show", show_id=show_id)["calls"]]
    seen = next(each for each in standings if each["critic_id"] == critic["id"])
    review = {"published": past[0], "stars": None, "quote": "", "link": ""}
    assert refusal("reviews/record", seen=seen, starts=steps[0]["starts"], review=review) == steps[0]["text"]

    for seen in standings:
        call("invitations/reopen", seen=seen)
    timed("shows/delete", id=show_id, seen_title="Show 0")


def check():
    wait_for_server()
    call("account/sign_in", **LOGIN)
    show_ids = [add_show(number) for number in range(SHOWS)]
    values = sorted((add_critic(number) for number in range(CRITICS)), reverse=True)

    calls = timed("call_list/for_show", show_id=show_ids[0])["calls"]
    assert [figures(row)[0] for row in calls] == values
    worth_chasing = sum(value > 0 for value in values)
    assert [show["worth_chasing"] for show in timed("shows/list")] == [worth_chasing] * SHOWS
    check_sheet(show_ids[0], calls)
    check_search()
    check_reminders(show_ids)
    check_no_dates_and_team(show_ids[1])


settings = {"ADMIN_EMAIL": LOGIN["email"], "ADMIN_PASSWORD": LOGIN["password"]}
server = subprocess.Popen([os.environ["PROGRAM"]], env={**os.environ, **settings})
try:
    check()
finally:
    server.terminate()
    server.wait()
