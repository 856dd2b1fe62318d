#!/usr/bin/env python3
"""Runs the largest study through the built server: 20 mornings, each like full_size.py's survey."""
import sys
import time
from concurrent.futures import ProcessPoolExecutor

sys.dont_write_bytecode = True  # so that the import leaves nothing in test/
from full_size import (
    REPLIES, check_origins, enter_counts, move_all, send_replies, set_up_survey, timed, with_server,
)

MORNINGS = 20


def check_study(admin, study, set_aside=0):
    started = time.monotonic()
    found = timed(admin, "study_results/of_study", id=study)
    assert time.monotonic() - started < 1
    summary = found["typical"]["summary"]
    assert (summary["replies"], summary["set_aside"]) == (MORNINGS * REPLIES - set_aside, set_aside)
    check_origins(found["typical"])

    # Every morning has the same counts, so each is the typical one.
    assert [morning["stretches"] for morning in found["mornings"]] == [summary["stretches"]] * MORNINGS


def run_study(admin):
    surveys = [set_up_survey(admin)]
    study = admin.call("studies/add", name="March", survey_id=surveys[0])
    for day in range(2, MORNINGS + 1):
        survey = admin.call("studies/add_morning", id=study, date=f"2027-03-{day:02}")
        admin.call("surveys/set_open", seen=admin.call("surveys/one", id=survey), is_open=True)
        enter_counts(admin, survey)
        surveys.append(survey)
    with ProcessPoolExecutor(4) as pool:
        list(pool.map(send_replies, surveys))
    check_study(admin, study)

    timed(admin, "studies/add_morning", 400, id=study, date="2027-03-21")
    timed(admin, "studies/take_out", id=study, survey_id=surveys[0])
    timed(admin, "studies/choices", id=study)
    timed(admin, "studies/put_in", id=study, survey_id=surveys[0])
    timed(admin, "studies/list")
    timed(admin, "studies/correct_time", id=study, seen="07:42", departs="07:24")
    assert [train["train"]["departs"] for train in admin.call("rides/open_trains")] == ["07:24:00"] * MORNINGS
    for survey in surveys[1:]:
        move_all(admin, survey, "set_aside")
    check_study(admin, study, set_aside=(MORNINGS - 1) * REPLIES)


if __name__ == "__main__":
    with_server(run_study)
