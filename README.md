# carry

Brings a learner's flashcard progress up to date with a Welsh deck that volunteers keep revising.
It folds in the learner's new reviews, follows each card through every split, merge and retirement
that they missed, works out the new practice dates, and explains what changed. It's for Linux.

    stet release -o out/carry

    cp -r example/learner /tmp/sian
    out/carry update example/deck.json /tmp/sian
    out/carry show example/deck.json /tmp/sian

That update prints [example/explanation.txt](example/explanation.txt).

| Command | What it does |
|-|-|
| `update DECK LEARNER` | Applies new reviews and revisions. `--dry-run` saves nothing, and `--to N` stops at revision N |
| `explain DECK LEARNER` | Says again what the last update changed |
| `show DECK LEARNER` | Lists the saved practice dates |
| `check DECK` | Checks a deck before it's published |

It exits with 1 if it refuses what's in the files or the revision asked for, with 2 for a wrong
command line, and with 3 if a file is missing, in use, or can't be read or written. After a 3, a
kill or a power cut, the progress is the old one or the new one, and running the update again
finishes it.

## The deck
[example/deck.json](example/deck.json) has every kind of change. Revisions are numbered from 1, and
their changes happen in order. Add a new revision, and leave the published ones as they are.

| Change | The learner's progress |
|-|-|
| `add` | The card starts unlearned |
| `reword` | Is kept. To give a card a different meaning, retire it and add another |
| `split` | Is kept by each part whose `meaning` is `kept`. A part that's `new` starts unlearned |
| `merge` | The lowest level and the earliest date of the sources, or unlearned if any of them is |
| `retire` | Ends with the card |

## The learner's folder
[example/learner](example/learner) is one.

- **progress.json** has the revision, and each studied card's level and practice date. An update
  adds a `history`, which study apps should leave alone. For a new learner, write
  `{"deck": "Cymraeg", "revision": 0, "cards": {}}`.
- **reviews.jsonl** is where a study app appends a line for each review: a unique `id`, the time
  `at` with its offset, the `revision` that it was showing, the `card` and a `grade`. The app needs
  no lock, and may keep writing during an update.
- **reviews.retired.jsonl** is the last log that was folded in. An update saves the progress and
  then renames the log to this. The next update reads it again, for reviews that came in between.

The grade `again` drops a card to level 0, `hard` keeps its level, `good` adds 1 and `easy` adds 2.
An unlearned card is answered from level 0. The next practice is this long after the review's day:

| Level | 0 | 1 | 2 | 3 | 4 | 5 | 6 | 7 | 8 | 9 |
|-|-|-|-|-|-|-|-|-|-|-|
| Days | 0 | 1 | 3 | 7 | 14 | 30 | 60 | 120 | 240 | 365 |

## What's proved
- A learner's history holds each review once. Offering one again changes nothing and is never an
  error, and no review is dropped from it. That a good new review is accepted is only tested, and
  so is reading the logs and the saved file.
- Each review of a revision that the learner has reached is given to one version of a card, once,
  and that version has the review's card id. Knowing which revisions a version was in, and applying
  its reviews in order of time, are only tested.
- A card that's merged after the history starts begins with the lowest level and the earliest date
  of its sources, and is unlearned exactly if one of them is. One that's made with no sources begins
  unlearned. Working out the sources from the deck, and so that a new meaning has none, is only
  tested.
- With the same deck and reviews, stopping at revisions on the way gives the same cards as one
  jump. Saving in between, and a deck and a log that grow in between, are only tested.
- A forgotten card is due the same day, and no review puts a card off for more than 365 days.
- The log is retired only after the progress has been saved. A dry run and a refused update do
  neither.

## What's tested, or checked as it runs
- Generated decks and logs are compared with a model that takes the revisions one by one.
- A kill, a power cut and a failing disk are simulated at each file operation of an update, and so
  are a second command and an app that adds a review. A script tries real kills and open files.
- The schedule's table, the file formats and the explanation are tested by examples.
- Whenever progress with a history is read, its cards are checked against that history.
- With 20,000 cards, 1,000 revisions and a million reviews, a run takes about 2 s and 700 MB.

An update won't replace a retired log that an app still has open. Linux can only tell that of your
own files on a local disk, so elsewhere, close the study app before you update.
