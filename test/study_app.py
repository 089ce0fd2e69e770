#!/usr/bin/env python3
"""Plays a study app beside the built program, with real open files, locks and kills."""
import json
import os
import random
import shutil
import subprocess
import threading
import time

EXAMPLE = os.path.join(os.path.dirname(os.path.abspath(__file__)), "..", "example")
UPDATE = [os.environ["PROGRAM"], "update", os.path.join(EXAMPLE, "deck.json"), "sian"]
LOG = "sian/reviews.jsonl"


def begin():
    shutil.rmtree("sian", ignore_errors=True)
    os.mkdir("sian")
    shutil.copy(os.path.join(EXAMPLE, "learner", "progress.json"), "sian")


def line(review_id):
    review = {"id": review_id, "at": "2020-03-01T12:00:00Z", "revision": 1, "card": "de", "grade": "good"}
    return (json.dumps(review) + "\n").encode()


def update(exit_code=0):
    result = subprocess.run(UPDATE, capture_output=True, text=True)
    assert result.returncode == exit_code, result
    return result


def counted():
    with open("sian/progress.json") as file:
        return [review["id"] for review in json.load(file)["history"]["reviews"]]


def append(review_id):
    with open(LOG, "ab", buffering=0) as log:
        log.write(line(review_id))


def an_app_keeps_the_log_open():
    begin()
    with open(LOG, "ab", buffering=0) as log:
        log.write(line("before"))
        update()
        log.write(line("after"))
        update()
        assert counted() == ["before", "after"]

        # Retiring a second log now would unlink the file that the first app is writing to.
        append("second app")
        assert "still writing" in update(exit_code=3).stderr
        assert counted() == ["before", "after"]
        log.write(line("last"))

    update()
    assert counted() == ["before", "after", "last", "second app"]


def an_app_keeps_open_a_log_that_linux_cannot_answer_for():
    # A link gets the same "can't tell" as another user's file, or one on a network disk.
    begin()
    with open("sian/phone.jsonl", "ab", buffering=0) as log:
        os.symlink("phone.jsonl", LOG)
        log.write(line("before"))
        update()
        append("second app")
        assert "can't tell" in update().stderr
        log.write(line("after"))

    update()
    assert counted() == ["before", "second app", "after"], counted()

    # This is how README.md says to clear the logs.
    os.remove("sian/reviews.retired.jsonl")
    assert update().stderr == "" and not os.path.exists(LOG)
    assert counted() == ["before", "second app", "after"]


def updates_race_and_are_killed_while_an_app_writes():
    begin()
    ids = [f"r{number}" for number in range(1000)]

    def study():
        for review_id in ids:
            append(review_id)
            time.sleep(0.002)

    app = threading.Thread(target=study)
    app.start()
    while app.is_alive():
        survivor, victim = (subprocess.Popen(UPDATE, stdout=subprocess.DEVNULL) for _ in range(2))
        time.sleep(random.uniform(0, 0.02))
        victim.kill()
        victim.wait()
        assert survivor.wait() == 0

    update()
    assert counted() == ids
    assert sorted(os.listdir("sian")) == ["progress.json", "reviews.retired.jsonl"]


an_app_keeps_the_log_open()
an_app_keeps_open_a_log_that_linux_cannot_answer_for()
updates_race_and_are_killed_while_an_app_writes()
