#!/usr/bin/env python3
"""Runs the largest survey through the built server: 40 stops, 9,999 riders at each, 10,000 replies.

It then sets them all aside, and fills the survey again.
"""
import http.client
import json
import os
import subprocess
import time
import uuid
from concurrent.futures import ThreadPoolExecutor

STOPS, RIDERS, REPLIES = 40, 9_999, 10_000
SILENT_STOP = 7  # Nobody replies from here.


class Client:
    def __init__(self, address="10.0.0.1"):
        self.connection = http.client.HTTPConnection("127.0.0.1", int(os.environ["PORT"]), timeout=30)
        self.headers = {"content-type": "application/json", "x-forwarded-for": address}

    def call(self, export, status=200, **arguments):
        headers = {**self.headers, "idempotency-key": str(uuid.uuid4())}
        self.connection.request("POST", f"/_calls/{export}", json.dumps(arguments), headers)
        response = self.connection.getresponse()
        body = response.read()
        assert response.status == status, (export, response.status, body)
        if cookie := response.getheader("set-cookie"):
            self.headers["cookie"] = cookie.split(";")[0]
        return json.loads(body or "null")


def sign_in():
    for _ in range(300):
        try:
            admin = Client()
            admin.call("account/sign_in", email="admin@example.com", password="a-long-password")
            return admin
        except ConnectionError:
            time.sleep(0.1)
    raise SystemExit("The server didn't start.")


def set_up_survey(admin):
    stops = [f"Stop {number}" for number in range(STOPS)]
    line = admin.call("lines/add", typed={"name": "Long Line", "stations": "\n".join(stops)})
    train = {"date": "2027-03-01", "departs": "07:42"}
    survey = admin.call("surveys/add", line_id=line, stops=stops, train=train, is_open=True)
    enter_counts(admin, survey)
    return survey


def enter_counts(admin, survey):
    for stop in range(STOPS - 1):
        change = {"was": {"riders": None}, "now": {"riders": RIDERS}}
        admin.call("counts/save", survey_id=survey, stop=stop, change=change)


def reply(client, survey, rider, status=200):
    boarding_stops = [stop for stop in range(STOPS - 1) if stop != SILENT_STOP]
    start = boarding_stops[rider % len(boarding_stops)]
    journey = {"from": start, "to": start + 1 + rider * 7919 % 101 % (STOPS - 1 - start)}
    client.call("rides/reply", status, survey_id=survey, ticket=f"{rider:032}", journey=journey)


def send_replies(survey, first_rider=0, networks=40):
    def send_share(network):
        client = Client(f"10.0.{survey}.{network + 1}")
        for rider in range(first_rider + network, first_rider + REPLIES, networks):
            reply(client, survey, rider)

    with ThreadPoolExecutor(networks) as pool:
        list(pool.map(send_share, range(networks)))


def timed(admin, export, status=200, **arguments):
    started = time.monotonic()
    answer = admin.call(export, status, **arguments)
    print(f"{export} took {time.monotonic() - started:.3f} s.")
    return answer


def move_all(admin, survey, act, status=200):
    minutes = timed(admin, "moderation/by_minute", survey_id=survey)
    span = {"first_minute": minutes[0]["start"], "last_minute": minutes[-1]["start"]}
    batch = timed(admin, "moderation/pick", survey_id=survey, act=act, **span)
    assert batch["replies"] == REPLIES, batch
    timed(admin, "moderation/confirm", status, batch=batch)


def check_results(admin, survey, set_aside=0):
    results = timed(admin, "results/of_survey", id=survey)
    assert (results["summary"]["replies"], results["summary"]["set_aside"]) == (REPLIES, set_aside)
    check_origins(results)


def check_origins(results):
    for stop, origin in enumerate(results["origins"]):
        expected = (0, RIDERS) if stop == SILENT_STOP else (RIDERS, 0)
        assert (sum(origin["trips"]), origin["unallocated"]) == expected, origin


def run_survey(admin):
    survey = set_up_survey(admin)
    send_replies(survey)
    reply(Client(), survey, REPLIES, status=400)
    check_results(admin, survey)

    for act in ["set_aside", "put_back", "set_aside"]:
        move_all(admin, survey, act)
    send_replies(survey, first_rider=REPLIES)
    move_all(admin, survey, "put_back", status=400)
    check_results(admin, survey, set_aside=REPLIES)

    admin.call("surveys/set_open", seen=admin.call("surveys/one", id=survey), is_open=False)
    admin.call("surveys/delete", seen=admin.call("surveys/one", id=survey))
    admin.call("results/of_survey", 404, id=survey)


def with_server(run):
    settings = {
        "ADMIN_EMAIL": "admin@example.com",
        "ADMIN_PASSWORD": "a-long-password",
        "STET_BEHIND_PROXY": "http",  # so that the riders can come from several addresses
        "HOSTS": "localhost",
    }
    with open("server.log", "w") as log:
        server = subprocess.Popen([os.environ["PROGRAM"]], env={**os.environ, **settings}, stderr=log)
    try:
        run(sign_in())
    finally:
        server.terminate()
        server.wait()


if __name__ == "__main__":
    with_server(run_survey)
