#!/usr/bin/env python3
"""Runs the built server with the largest office that its limits allow, and kills it once."""
import datetime
import http.client
import json
import os
import subprocess
import time
from concurrent.futures import ThreadPoolExecutor

CHIEF_TOKEN = "chief-0123456789abcdef"

# The office is in a zone where it's about noon, so that the date can't change during the run.
NOW = datetime.datetime.now(datetime.timezone.utc)
TIME_ZONE = f"Etc/GMT{NOW.hour - 12:+}"
TODAY = NOW.date()


def start():
    settings = {"CHIEF_TOKENS": f"ann:{CHIEF_TOKEN}", "STAFF_TOKENS": "bo:staff-0123456789abcdef",
                "TIME_ZONE": TIME_ZONE}
    server = subprocess.Popen(
        [os.environ["PROGRAM"]], env=os.environ | settings, stdout=subprocess.PIPE,
        stderr=subprocess.DEVNULL)
    assert server.stdout.readline(), "the server didn't start"
    return server


def call(method, path, body=None, status=200):
    connection = http.client.HTTPConnection("127.0.0.1", int(os.environ["PORT"]), timeout=120)
    headers = {"authorization": f"Bearer {CHIEF_TOKEN}", "content-type": "application/json"}
    sent = None if body is None else json.dumps(body, ensure_ascii=False).encode()
    connection.request(method, path, sent, headers)
    reply = connection.getresponse()
    text = reply.read()
    connection.close()
    assert reply.status == status, (method, path, reply.status, text[:300])
    return json.loads(text) if text else None


def timed(method, path, body=None, status=200):
    began = time.monotonic()
    reply = call(method, path, body, status)
    print(f"{time.monotonic() - began:6.2f} s  {method} {path}")
    return reply


def month(months_back):
    year, index = divmod(TODAY.year * 12 + TODAY.month - 1 - months_back, 12)
    return f"{year}-{index + 1:02}"


def series(number, depends_on):
    tasks = [
        {"name": f"task-{task}", "skill": f"skill-{task}", "hours": 1,
         "inputs": [{"source": f"source-{(number + task * 10 + n) % 500}"} for n in range(10)]}
        for task in range(20)]
    return {"title": "𝛑" * 200, "first_period": month(36), "depends_on": depends_on, "tasks": tasks}


def feeders(number):
    return [{"series": f"series-{(number + k) % 100}", "lag_months": 1} for k in range(1, 21)]


def fill_office():
    person = {"skills": [f"skill-{n}" for n in range(50)], "hours": [8] * 7}
    for n in range(20):
        call("PUT", f"/people/person-{n}", person)
    call("PUT", "/people/one-more", person, 409)

    absence = {"person": "person-0", "from": "2000-01-01", "through": "9999-12-31"}
    with ThreadPoolExecutor(8) as pool:
        list(pool.map(lambda _: call("POST", "/absences", absence, 201), range(10_000)))
    call("POST", "/absences", absence, 409)

    source = {"title": "𝛑" * 200, "frequency": "monthly", "usual_delay_days": 5}
    for n in range(500):
        call("PUT", f"/sources/source-{n}", source)
    call("PUT", "/sources/one-more", source, 409)

    for n in range(100):
        call("PUT", f"/series/series-{n}", series(n, []))
    for n in range(100):
        call("PUT", f"/series/series-{n}", series(n, feeders(n)))
    call("PUT", "/series/one-more", series(0, []), 409)


def offer_a_regular_calendar():
    for n in range(100):
        settings = {"margin_days": 30, "regular_day": {"day": 31, "months_after": 12}}
        call("PUT", f"/series/series-{n}", series(n, feeders(n)) | settings)

    releases = timed("GET", "/plan")["releases"]
    assert all(it["days_in_hand"] >= 30 and it["date"] >= it["regular_date"] for it in releases)
    offers = timed("GET", "/plan/offers?through=9999-12-31")["notices"]
    offered = [(it["date"], it["series"], it["period"]) for it in offers]
    assert offered == sorted((it["date"], it["series"], it["period"]) for it in releases)


def promise_and_postpone():
    releases = timed("GET", "/plan")["releases"]
    assert len(releases) == 4800 and all(it["status"] == "proposed" for it in releases)

    # The chief announces the dates from before there were margins, so that a slip costs them.
    offer_a_regular_calendar()
    notices = [{key: it[key] for key in ("series", "period", "date")} for it in releases]
    timed("POST", "/announcements", {"notices": notices}, 201)
    assert timed("GET", "/plan/notices")["notices"] == []

    late = {"status": "expected", "date": str(TODAY + datetime.timedelta(days=30))}
    call("PUT", f"/sources/source-0/{month(36)}", late)
    drafts = timed("GET", "/plan/notices")
    assert len(drafts["notices"]) > 4000
    assert len(timed("GET", "/plan")["releases"]) == 4800
    timed("POST", "/announcements", drafts, 201)
    assert call("GET", "/plan/notices")["notices"] == []

    days = timed("GET", "/plan/rota")["days"]
    worked = [sum(share["hours"] for share in day["work"]) for day in days]
    assert max(worked) <= 8 and sum(worked) == 4800 * 20
    assert all(day["person"] != "person-0" for day in days)


def take_back_two_mistakes():
    first_data = f"/sources/source-0/{month(36)}"
    first_task = f"/releases/series-0/{month(36)}/tasks/task-0"
    expected = call("GET", first_data)
    timed("PUT", first_data, {"status": "arrived", "date": str(TODAY)})
    timed("PUT", first_task, {"hours_left": 2000, "hours_today": 0})
    timed("PUT", first_task, {"hours_left": 1, "hours_today": 0})
    timed("PUT", first_data, expected)
    assert timed("GET", "/plan/notices")["notices"] == []


def change_the_plan():
    """Each of these saves the plan that it replaces, and so has to work that out."""
    call("DELETE", "/people/person-19", status=204)
    timed("PUT", "/people/ann", {"skills": []})
    absence = next(iter(call("GET", "/absences")["absences"]))
    timed("DELETE", f"/absences/{absence}", status=204)
    timed("POST", "/absences", {"person": "person-1", "from": str(TODAY), "through": str(TODAY)}, 201)
    timed("PUT", "/sources/source-1", {"title": "T", "frequency": "monthly", "usual_delay_days": 6})
    timed("PUT", f"/sources/source-1/{month(36)}", {"status": "unknown"})
    for n in range(2):
        report = {"hours_left": 0, "hours_today": 1}
        timed("PUT", f"/releases/series-{n}/{month(36)}/tasks/task-19", report)

    drafts = timed("GET", "/plan/notices")
    assert sum(it["reason"].startswith("The data from T ") for it in drafts["notices"]) > 4000
    return drafts


def main():
    server = start()
    try:
        fill_office()
        promise_and_postpone()
        take_back_two_mistakes()
        timed("PUT", "/series/series-0", series(0, []))
        drafts = change_the_plan()
        timed("GET", "/absences")
        timed("GET", "/series")

        figure = dict.fromkeys(["label", "value", "unit"], "𝛑" * 200)
        bulletin = {"headline": "H" * 200, "text": "𝛑" * 200_000, "figures": [figure] * 5000}
        draft_path = f"/releases/series-0/{month(36)}/draft"
        timed("PUT", draft_path, bulletin)
        calendar = timed("GET", "/notices?limit=500")
        releases = timed("GET", "/calendar?limit=500")["releases"]
        assert {it["headline"] for it in releases + calendar["releases"]} == {None}

        server.kill()
        server.wait()
        server = start()
        assert call("GET", draft_path)["bulletin"] == bulletin
        assert call("GET", "/notices?limit=500") == calendar
        assert call("GET", "/plan/notices") == drafts
        server.terminate()
        assert server.wait(10) == 0
    finally:
        server.kill()


main()
