#!/usr/bin/env python3
"""Updates a heavy learner of a large deck, in one jump, in stages, after crashes, with a deck that
lags and with times that are mended, and compares. Then gives them daily limits.

The optional argument is the number of reviews.
"""
import collections
import datetime
import json
import os
import random
import shutil
import subprocess
import sys

CARDS, REVISIONS, CHANGES_PER_REVISION = 20_000, 1_000, 20
REVIEWS = int(sys.argv[1]) if len(sys.argv) > 1 else 200_000
rng = random.Random(1)
live, made = [], 0


def make():
    global made
    made += 1
    live.append(f"card-{made}")
    return {"card": live[-1], "welsh": f"gair {made}", "english": f"word {made}"}


def end():
    at = rng.randrange(len(live))
    live[at], live[-1] = live[-1], live[at]
    return live.pop()


def change():
    kind = rng.choice(["add", "split", "merge", "retire"])
    if kind == "add":
        return {"type": kind, **make()}
    if kind == "split":
        card = end()
        return {"type": kind, "card": card, "into": [{**make(), "meaning": meaning} for meaning in ("kept", "new")]}
    if kind == "merge":
        return {"type": kind, "cards": [end(), end()], "into": make()}
    return {"type": kind, "card": end()}


def run(*arguments):
    return subprocess.run([os.environ["PROGRAM"], *arguments], check=True, capture_output=True, text=True)


def carry(*arguments):
    return run(*arguments).stdout


os.mkdir("jump")
revisions, now = [], datetime.datetime(2010, 1, 1, tzinfo=datetime.timezone.utc)
with open("jump/reviews.jsonl", "w") as log:
    for number in range(1, REVISIONS + 1):
        if number == 1:
            changes = [{"type": "add", **make()} for _ in range(CARDS)]
        else:
            changes = [change() for _ in range(CHANGES_PER_REVISION)]
        revisions.append({"revision": number, "changes": changes})
        for index in range(REVIEWS // REVISIONS):
            now += datetime.timedelta(minutes=5)
            grade = rng.choice(["again", "hard", "good", "good", "easy"])
            review = {"id": f"{number}-{index}", "at": now.isoformat(), "revision": number, "card": rng.choice(live), "grade": grade}
            print(json.dumps(review), file=log)

with open("deck.json", "w") as file:
    json.dump({"deck": "Cymraeg", "revisions": revisions}, file)
with open("jump/progress.json", "w") as file:
    json.dump({"deck": "Cymraeg", "revision": 0, "cards": {}}, file)
shutil.copytree("jump", "stages")
shutil.copytree("jump", "lagging")
shutil.copytree("jump", "mended")

# The same reviews on one line, each after a cut one, and after many cuts that seem to nest.
shutil.copytree("jump", "crashes")
with open("jump/reviews.jsonl") as lines, open("crashes/reviews.jsonl", "w") as log:
    log.write('{"app": ' * REVIEWS)
    for line in map(str.strip, lines):
        log.write(line[:rng.randrange(len(line))] + line)

heading = carry("update", "deck.json", "jump").splitlines()[0]
assert heading == f"Cymraeg: moved from revision 0 to {REVISIONS} and applied {REVIEWS:,} reviews.", heading
with open("older.json", "w") as file:
    json.dump({"deck": "Cymraeg", "revisions": revisions[:REVISIONS // 2]}, file)

# The older deck ends before half of the reviews that the first stage kept.
for deck, revision in (("deck.json", 1), ("older.json", REVISIONS // 2), ("deck.json", REVISIONS)):
    assert not run("update", deck, "stages", "--to", str(revision)).stderr
assert carry("update", "deck.json", "crashes").splitlines()[0] == heading

# Half of the reviews are ahead of the older deck, and their log is gone before they count.
for _ in range(2):
    assert run("update", "older.json", "lagging").stderr.count(": passed over: ") == REVIEWS // 2
    open("lagging/reviews.jsonl", "w").close()
assert f"applied {REVIEWS // 2:,} reviews." in carry("update", "deck.json", "lagging")

# Every review has a time in the year 9999, and is mended in the retired log.
with open("jump/reviews.retired.jsonl") as lines, open("mended/reviews.jsonl", "w") as log:
    for review in map(json.loads, lines):
        print(json.dumps({**review, "at": "9999-12-31T23:59:59-05:00"}), file=log)
assert run("update", "deck.json", "mended").stderr.count(": passed over: ") == REVIEWS
shutil.copy("jump/reviews.retired.jsonl", "mended")
said = run("update", "deck.json", "mended")
assert f"applied {REVIEWS:,} reviews." in said.stdout and not said.stderr

dates = carry("show", "deck.json", "jump")
assert dates == carry("show", "deck.json", "lagging") == carry("show", "deck.json", "mended")
assert dates == carry("show", "deck.json", "stages") == carry("show", "deck.json", "crashes")
assert len(dates.splitlines()) == 1 + len(live)


def saved_cards(learner):
    with open(f"{learner}/progress.json") as file:
        return json.load(file)["cards"]


# On the day of the last review, most cards are overdue, and some have been studied.
today, earned = now.date(), saved_cards("jump")
with open("jump/reviews.retired.jsonl") as lines:
    studied = {review["card"] for review in map(json.loads, lines) if review["at"].startswith(str(today))}
for per_day in (1, 10_000):
    ending = carry("update", "deck.json", "stages", "--per-day", str(per_day), "--today", str(today)).splitlines()[-1]
    planned = saved_cards("stages")
    assert planned.keys() == earned.keys()
    taken, put_off = collections.Counter({str(today): min(len(studied), per_day)}), []
    for card, memory in earned.items():
        due, first = planned[card]["due"], max(memory["due"], str(today))
        assert due >= first and planned[card]["level"] == memory["level"]
        taken[due] += memory != {"level": 0, "due": str(today)}
        if due > first:
            put_off.append(due)
    assert max(taken.values()) == per_day
    assert ending.startswith(f"At most {per_day:,} a day: ")
    assert ending.endswith(f"and {len(put_off):,} put off, the last to {max(put_off)}."), ending

carry("update", "deck.json", "stages", "--per-day", "off")
assert carry("show", "deck.json", "stages") == dates
