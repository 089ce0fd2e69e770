# carry

`carry` is a Linux command that brings a learner's flashcard progress up to date.

Volunteers keep revising a Welsh vocabulary deck. They split cards that have two meanings, merge
duplicates and retire others. A learner may come back many revisions later, with their saved
progress and a log of *reviews*, which are the answers that they gave in a study app. `carry`
applies those reviews, follows each card through the revisions, works out the new practice dates,
and explains what changed.

## Try it
From the project's folder, build the program, and update a copy of the example learner:

    stet build -o tmp/carry
    cp -r example/learner tmp/sian
    tmp/carry update example/deck.json tmp/sian

The update prints [example/explanation.txt](example/explanation.txt), which begins:

    Cymraeg: moved from revision 1 to 3 and applied 4 reviews.

Now list the practice dates:

    tmp/carry show example/deck.json tmp/sian

That prints:

    Cymraeg, revision 3 of 3
      2020-03-03  level 1  llaeth, llefrith (milk)
      2020-03-08  level 3  de (south)
      2020-03-12  level 4  ysgol (school)
      2020-03-20  level 5  ci (dog)
      2020-04-07  level 5  de (right-hand side)
      unlearned            ysgol (ladder)
      unlearned            dŵr (water)

To start again, remove tmp/sian first.

## Commands
| Command | What it does |
|-|-|
| `update DECK LEARNER` | Applies new reviews and revisions. `--dry-run` saves nothing, and `--to N` stops at revision N. `--per-day N` sets a [daily limit](#a-daily-limit) |
| `explain DECK LEARNER` | Says again what the last update changed |
| `show DECK LEARNER` | Lists the saved practice dates |
| `check DECK` | Checks a deck before it's published. `--against PUBLISHED` also catches edits to published revisions |

| Exit code | What went wrong |
|-|-|
| 1 | It refuses what's in the files, the revision that was asked for, or the daily limit's plan |
| 2 | The command line is wrong |
| 3 | A file is missing, is in use, or can't be read or written, or a plan needs a time zone that the machine lacks |

After a 3, a kill or a power cut, the progress is the old one or the new one, and running the update
again finishes it.

## What becomes of a review
A learner's **history** is the cards that they had before their first update, and every review
since. It's saved in progress.json, which grows with it, and each update works the cards out from it
afresh. So a review that arrives late still counts for the card as it was, and is carried forward.

Each review in the history is in one of three states:

- It's **counted** if it has been applied to its card, on the date in its own offset.
- It's **kept** if `--to` stopped the learner short of its revision. It counts when they get there.
  Until then it gets no warning, even with a copy of the deck that ends before that revision.
- It's **passed over** if it arrived **ahead**, which means that this copy of the deck didn't have
  its revision yet, or its time was more than 24 hours after this machine's clock. It has no effect
  until [the deck and the clock catch up](#reviews-that-are-ahead).

A review that's counted or kept has been **accepted**. That's final, even if the clock goes back.

## Levels and practice dates
Each card that has been studied has a level from 0 to 9, which each review's grade changes.
The grade `again` drops a card to level 0, `hard` keeps its level, `good` adds 1 and `easy` adds 2.
An unlearned card is answered from level 0. The next practice is this long after the review's day:

| Level | 0 | 1 | 2 | 3 | 4 | 5 | 6 | 7 | 8 | 9 |
|-|-|-|-|-|-|-|-|-|-|-|
| Days | 0 | 1 | 3 | 7 | 14 | 30 | 60 | 120 | 240 | 365 |

## The deck
[example/deck.json](example/deck.json) has every kind of change. Revisions are numbered from 1, and
their changes happen in order. Add a new revision, and leave the published ones as they are.

| Change | The learner's progress |
|-|-|
| `add` | The card starts unlearned |
| `reword` | Carries over. To give a card a different meaning, retire it and add another |
| `split` | Carries over to each part whose `meaning` is `kept`. A part that's `new` starts unlearned |
| `merge` | The lowest level and the earliest date of the sources, or unlearned if any of them is |
| `retire` | Ends with the card |

**Before you publish a deck, check it against the one that learners have:**

    carry check deck.json --against published.json

It must keep the name and every published revision, in which only `welsh`, `english` and `note` may
differ. `update` only notices an edit that alters the cards that a learner has earned, so another
could make a review in their log count for the wrong card. The check can't tell corrected wording
from a changed meaning: it passes an edit of "water" to "tower". To change a meaning, retire the
card and add another in a new revision.

## The learner's folder
[example/learner](example/learner) is one.

- **progress.json** has the revision, and each studied card's level and practice date. An update
  adds the `history`, which study apps should leave alone. For a new learner, write
  `{"deck": "Cymraeg", "revision": 0, "cards": {}}`.
- **reviews.jsonl** is where a study app appends a line for each review: a unique `id`, the time
  `at` with its offset, the `revision` that it was showing, the `card` and a `grade`. The app needs
  no lock, and may keep writing during an update.
- **reviews.retired.jsonl** is the last log that was taken in. An update saves the progress and
  then renames the log to this. The next update reads it again, for reviews that came in between.

A review with the same id, revision, card, grade and moment as another is a repeat, in any offset.
The first to arrive stands, and gives the review its day.

After crashes, a line of either log may be any run of whole reviews, starts of reviews and zero
bytes. Each whole review is treated as if it had its own line. The rest doesn't count, and gets a
warning with the log's name, the line's number and the cut text. Any other damage is refused.

## Reviews that are ahead
An update passes over a review that's ahead. It goes on without that review, and warns:

    carry: sian/reviews.jsonl: line 2: passed over: 2999-01-01T09:00:00Z is in the future
    carry: sian/reviews.jsonl: line 5: passed over: this copy of the deck ends at revision 2, before revision 3

The review isn't lost. It stays in the history, and the first update whose deck and clock have
caught up accepts it. Until then, the reviews whose logs have been replaced share one warning.
Damage, an id that a different review has, or a card that its revision didn't have still refuses the
update.

**To mend the time of a review that was passed over,** change its `at` on every line that has it, in
both logs, and update. If neither log has it any more, find it by its id under `history` and
`reviews` in progress.json, and add it to reviews.jsonl, on one line, with the right `at`. The ids
are listed under `passed_over`. Don't edit progress.json itself.

The id, revision, card and grade have to stay the same. The mended review keeps its place in the
order of arrival, and counts once it isn't ahead. The old time is forgotten, so it doesn't count
unless [its line comes back](#limits) while the review is still passed over. Two lines that disagree
are refused, and so is a new time for a review that has counted or is kept.

## A daily limit
    carry update deck.json sian --per-day 40

This spreads the cards that are due over the coming days, at 1 to 10,000 a day. The limit is
remembered, and every later update plans afresh with it, even if nothing is new. Another `--per-day`
replaces it, and `--per-day off` removes it. Today is this machine's local date, unless
`--today 2020-06-01` gives it for that one update.

The rules above give each card its *earned* date, and reviews, splits and merges use only those. The
plan comes last, and gives each studied card a *planned* date:

- Each day has as many places as the limit. Today has one fewer, down to none, for each card id that
  was reviewed today, even in a review that's kept for a later revision.
- A card at level 0 whose earned date is today was just forgotten. It stays today, with no place.
- Day by day, the places go to the cards whose earned date has come: lowest level first, then
  earliest earned date, then card id in byte order.
- A plan that would run past 9999-12-31 refuses the update.

Each `due` in progress.json is then the planned date, and so is each date that's printed for a card.
The limit, the plan's today and the earned dates are in the `history`. `explain` and `show` use that
saved plan, and never the clock. They and `update` end with a line such as this, where a card is put
off if it's planned for later than both today and its earned date:

    At most 2 a day: 2 to practise on 2020-06-01, and 3 put off, the last to 2020-06-03.

## Limits
### Wrong clocks and late reviews
- There's no way to discard a review that has been saved. One from a clock that's ahead counts once
  its time comes, so [mend it](#reviews-that-are-ahead) before then.
- A mended review's old time isn't remembered. If its old line comes back, as from a sync, once the
  review has counted or is kept, updates are refused until you remove that line. While the review is
  still passed over, the line is treated as another mend. It's refused if a log still has the mended
  line, and otherwise brings the old time back. Either way, mend that line too.
- A review from a clock that's behind counts on the date that it gives, with no warning, and can't
  be mended afterwards. If a clock was wrong, put the times right in the log before you update.
- A passed-over review's revision may arrive without its card. Updates are then refused until you
  remove its line from the logs. After that it just stays passed over.
- A late review of an old version of a card counts before any review of a newer one, whatever their
  times. So an `again` from a phone that still showed the old wording may not bring the card back.

### Logs
- An update won't replace a retired log that an app still has open, so close the app and try again.
  Linux can only tell that of your own files on a local disk, and not of a link. Otherwise the
  update counts the reviews, leaves both logs where they are, and says so. To clear them, close the
  study apps, update, remove the retired log, and update again.
- The log mustn't be a link to the retired log, or later updates exit with 3. Keep it a plain file.
  If an update has left the retired log as a link to itself, remove that link.
- The end of a review whose start or middle was overwritten by zeros is damage, and is refused. On
  the line that the refusal names, write that review out again, or remove what's left of it.
- A line that's whole JSON is read as one review. In any other, a whole review that could also be
  read as part of a cut one counts. So if an app keeps a copy of a review in a field of its own, and
  dies just after writing that copy, the copy counts. So do two cut reviews that happen to spell a
  whole one, which takes a field with a name such as `}`.

### Saved progress
- `explain` has only the last update. An explanation that was never printed is lost once a later
  update changes something.
- Removing the `history` while a counted log is unretired can count that log twice. Removing it
  while there's a daily limit loses the earned dates, and the planned ones take their place. It
  also loses any passed-over review that's no longer in a log.
- Putting back older progress silently loses the reviews whose logs have since been replaced. So
  keep a copy of each log, and add those lines to reviews.jsonl again. Repeats do no harm.
- A `carry` from before daily limits refuses progress that has one. `--per-day off` fixes that.
- A `carry` from before reviews were passed over refuses progress that has such a review, or had
  one before the last update that changed something. One from before the year 9999 was passed over
  refuses progress that has a review of that year, or of a revision beyond 2^56.

## What's proved
`stet prove --thorough` proves the rules below for every run that doesn't panic or run out of
memory. They start from decks and reviews whose JSON has been read. A card's date is its earned
date, except in a plan. [The next section](#whats-only-tested) has what the proofs leave out.

### Cards and revisions
- A deck is taken as good exactly if its revisions are numbered in order and each change fits the
  cards that are there. Its cards, and where each came from, are then just what the changes say.
- A learner's first cards begin with the progress that they had when the history started.
- After that, a merged card begins with the lowest level and the earliest date of its sources. It's
  unlearned exactly if one of them is.
- An added card and a `new` part begin unlearned. A reworded card and a `kept` part begin where the
  old card ended.
- A good deck passes `--against` exactly if it has the published deck's name and revisions, apart
  from their wording. Any history then gives the same levels, dates and plan with both decks, at
  each published revision.

### Reviews
- An update adds each new review in the two logs to the history once, in the order of arrival and as
  it was first written. The retired log's reviews are never added to progress that has no history.
- An accepted review is never altered or moved, and a repeat of it is never an error.
- Once the learner reaches its revision, an accepted review counts for the card as it was in that
  revision, and for no other. The reviews of one version of a card count in order of time, and ties
  in order of arrival.
- A review's day is the date in its own offset. The grade `again` earns level 0 and that day, and no
  grade earns a date more than 365 days later.
- A review in a log that isn't accepted yet is refused exactly if a different review has its id
  (other than one that it mends), the deck shows that its revision didn't have its card, or that
  card changed before the history began. Being ahead is never the reason.
- A new or passed-over review is accepted exactly if it isn't ahead and has a card to count for.
  Each one in a log that's passed over gets a warning with its line's number.
- Lines that are ahead make no difference to the cards or the plan, unless one mends a time.
- A passed-over review is replaced, in its place, by the first line that gives it another time,
  unless a line still has the old one. That happens before the update accepts any review.

### Skipping revisions
Updating in several steps ends with the same reviews and cards as a single update to the same
revision. The proof assumes three things:

1. The same reviews arrive in the same order.
2. The last step has the same deck and clock as the single update, and no step has later ones.
3. Only the first step mends any times, and it mends the same ones as the single update.

Nor does stopping on the way get a learner stuck. Suppose that a single update would take all their
reviews, with no time to mend. Then the update after a stop can read what the stop saved, and takes
the rest of the reviews, even if the deck has gained revisions in between.

### The daily limit
- No day gets more cards than it has places, apart from cards just forgotten, which stay today.
- Every studied card, and no other, gets a day. It keeps its level, is never planned before today or
  its earned date, and waits only through days that are full of cards that go before it.
- A plan is refused only if it doesn't fit in the calendar.
- An update saves the limit that it was given, or else the remembered one. After `off` it saves
  none, and the cards have their earned dates.
- Earlier limits leave no trace. On the three assumptions above, the same limit and today give the
  same plan, whatever limits the earlier steps had.

### Saving
- Only `update` can change a file, and it's given its options as they were read. A dry run and a
  refused update save nothing, and any other update that succeeds has saved.
- The saved file holds the whole history, the cards that it comes to, and any limit and its plan.
- That file reads back the same. It also does with a shorter copy of the deck that has the learner's
  revision, and with a deck that passes `--against`, if its new revisions have the cards of any
  reviews that are kept for them.
- The log is retired only after a save that holds every review that was read from both logs.
- The retired log is replaced only if Linux said, before it was read, that no app had it open for
  writing. An update that saves and succeeds has retired any log, unless Linux couldn't answer.

## What's only tested
`stet test --thorough --scripts` runs the tests. None of the following is proved.

- **Crashes and races.** The proofs cover the order of an update's own steps, and not what happens
  between them. Tests simulate a kill, a power cut, a failing disk, a second command and an app that
  adds a review, at each file operation. A script tries real kills and open files. A real power cut
  and a network disk haven't been tried.
- **Finding the whole reviews in a log after a crash.** The proof only shows that no byte of a line
  is left out, and that a line that's just a review is read as one. Generated logs of whole reviews,
  reviews cut at any byte, and zeros test that the other lines are divided in the right places.
- **Reading the files.** That's how decks and reviews are spelled in JSON, what's refused as damage,
  that no time or revision is too late to read, and whether two reviews are the same or differ only
  in time.
- **The levels and days** that `hard`, `good` and `easy` earn.
- **Mending a time after the first of several steps,** which the proof on skipping leaves out.
- **The command line.** That includes the exit codes, finding the local date, and that `--against`
  compares the two files that it was given.
- **All that's printed,** including the explanation, the log and the reason that a warning names,
  and the revision that `--against` names.
- **That an update with good files goes through,** and that nothing panics.

Many tests generate decks and logs, and compare the answers with a model that takes the revisions
one by one, or with one that fills a plan's days one by one. The tests in
[src/end_to_end](src/end_to_end) run the whole command, with a file for each subject.

One rule is checked as the program runs. Whenever progress with a history is read, its cards have to
follow from that history, and from its plan if it has one.

With 20,000 cards, 1,000 revisions and a million reviews, a run takes 2 to 6 s and up to 850 MB,
with or without a daily limit, and even if every review is ahead or mended. That was measured by
hand, and a script checks the answers for 200,000 reviews.
