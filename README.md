# carry

Brings a learner's flashcard progress up to date with a Welsh deck that volunteers keep revising.
It folds in the learner's new reviews, follows each card through every split, merge and retirement
that they missed, works out the new practice dates, and explains what changed. It's for Linux.

    stet release -o out/carry

    cp -r example/learner /tmp/sian
    out/carry update example/deck.json /tmp/sian
    out/carry show example/deck.json /tmp/sian

That update prints [example/explanation.txt](example/explanation.txt).

| Command | What it does |
|-|-|
| `update DECK LEARNER` | Applies new reviews and revisions. `--dry-run` saves nothing, and `--to N` stops at revision N. `--per-day N` sets a [daily limit](#a-daily-limit) |
| `explain DECK LEARNER` | Says again what the last update changed |
| `show DECK LEARNER` | Lists the saved practice dates |
| `check DECK` | Checks a deck before it's published. `--against PUBLISHED` also catches edits to published revisions |

It exits with 1 if it refuses what's in the files, the revision asked for or the plan, with 2 for a
wrong command line, and with 3 if a file is missing, in use, or can't be read or written, or a plan
needs a time zone that the machine lacks. After a 3, a kill or a power cut, the progress is the old
one or the new one, and running the update again finishes it.

## The deck
[example/deck.json](example/deck.json) has every kind of change. Revisions are numbered from 1, and
their changes happen in order. Add a new revision, and leave the published ones as they are.

| Change | The learner's progress |
|-|-|
| `add` | The card starts unlearned |
| `reword` | Is kept. To give a card a different meaning, retire it and add another |
| `split` | Is kept by each part whose `meaning` is `kept`. A part that's `new` starts unlearned |
| `merge` | The lowest level and the earliest date of the sources, or unlearned if any of them is |
| `retire` | Ends with the card |

**Before you publish a deck, check it against the one that learners have:**

    carry check deck.json --against published.json

It must keep the name and every published revision, in which only `welsh`, `english` and `note` may
differ. `update` only notices an edit that alters the cards that the learner has earned, so another
could make a waiting review count for the wrong card. The check can't tell mended wording from a
changed meaning: it passes an edit of "water" to "tower". For that, retire the card and add one in a
new revision.

## The learner's folder
[example/learner](example/learner) is one.

- **progress.json** has the revision, and each studied card's level and practice date. An update
  adds a `history`, which study apps should leave alone. For a new learner, write
  `{"deck": "Cymraeg", "revision": 0, "cards": {}}`.
- **reviews.jsonl** is where a study app appends a line for each review: a unique `id`, the time
  `at` with its offset, the `revision` that it was showing, the `card` and a `grade`. The app needs
  no lock, and may keep writing during an update.
- **reviews.retired.jsonl** is the last log that was folded in. An update saves the progress and
  then renames the log to this. The next update reads it again, for reviews that came in between.

A review with the same id, revision, card, grade and moment as another is a repeat, in any offset.
The first to arrive stands, and gives the review its day.

After crashes, a line of either log may be any run of whole reviews, starts of reviews and zero
bytes. Each whole review is treated as if it had its own line. The rest doesn't count, and gets a
warning with the log's name, the line's number and the cut text. Any other damage is refused.

An update won't replace a retired log that an app still has open. Linux can only tell that of your
own files on a local disk, and not of a link. Otherwise the update counts the reviews, leaves both
logs where they are, and says so. To clear them, close the study apps, update, remove the retired
log, and update again.

The grade `again` drops a card to level 0, `hard` keeps its level, `good` adds 1 and `easy` adds 2.
An unlearned card is answered from level 0. The next practice is this long after the review's day:

| Level | 0 | 1 | 2 | 3 | 4 | 5 | 6 | 7 | 8 | 9 |
|-|-|-|-|-|-|-|-|-|-|-|
| Days | 0 | 1 | 3 | 7 | 14 | 30 | 60 | 120 | 240 | 365 |

## What becomes of a review
A learner's **history** is the cards that they had before their first update, and every review
since. It's saved in progress.json, which grows with it, and each update works the cards out from it
afresh. So a review that arrives late still counts for the card as it was, and is carried forward.

Each review in the history is in one of three states:

- It's **counted** if it has been applied to its card, on the date in its own offset.
- It's **kept** if it's for a later revision than the learner's, which happens when `--to` stops
  short. It counts when they get there. Until then it needs no warning, even with a copy of the deck
  that ends before its revision.
- It's **passed over** if it arrived **ahead**, which means that this copy of the deck didn't have
  its revision yet, or its time was more than 24 hours after this machine's clock.

A review that's counted or kept has been **accepted**. That's final, even if the clock goes back.

## Reviews that are ahead
A new review is ahead if this copy of the deck doesn't have its revision yet, or its time is more
than 24 hours after this machine's clock. The update goes on as if it weren't in the log, and warns:

    carry: sian/reviews.jsonl: line 2: passed over: 2999-01-01T09:00:00Z is in the future
    carry: sian/reviews.jsonl: line 5: passed over: this copy of the deck ends at revision 2, before revision 3

The review isn't lost. It's kept in the `history`, and the first update whose deck and clock have
caught up counts it. Until then, the reviews whose logs have been replaced share one warning. Damage,
an id that a different review has, or a card that its revision didn't have still refuses the update.

**To mend the time of a review that was passed over,** change its `at` on every line that has it, in
both logs, and update. If neither log has it any more, find it by its id under `history` and
`reviews` in progress.json, and add it to reviews.jsonl, on one line, with the right `at`. The ids
are listed under `passed_over`. Don't edit progress.json itself.

The id, revision, card and grade have to stay the same. The mended review keeps its place in the
order of arrival, and counts once it isn't ahead. The old time is forgotten, so it doesn't count
unless [its line comes back](#limits) while the review is still passed over. Two lines that disagree
are refused, and so is a new time for a review that has counted or is kept by `--to`.

A review that `--to` keeps for a later revision isn't ahead. It stays kept, with no warning, even
with a copy of the deck that ends before that revision.

## A daily limit
    carry update deck.json sian --per-day 40

This spreads the cards that are due over the coming days, at 1 to 10,000 a day. The limit is
remembered, and every later update plans afresh with it, even if nothing is new. Another `--per-day`
replaces it, and `--per-day off` removes it. Today is this machine's local date, unless
`--today 2020-06-01` gives it for that one update.

The rules above give each card its *earned* date, and reviews, splits and merges use only those. The
plan comes last, and gives each studied card a *planned* date:

- Each day has as many places as the limit. Today has one fewer, down to none, for each card id that
  was reviewed today, even in a review that's kept for a later revision.
- A card at level 0 whose earned date is today was just forgotten. It stays today, with no place.
- Day by day, the places go to the cards whose earned date has come: lowest level first, then
  earliest earned date, then card id in byte order.
- A plan that would run past 9999-12-31 refuses the update.

Each `due` in progress.json is then the planned date, and so is each date that's printed for a card.
The limit, the plan's today and the earned dates are in the `history`. `explain` and `show` use that
saved plan, and never the clock. They and `update` end with a line such as this, where a card is put
off if it's planned for later than both today and its earned date:

    At most 2 a day: 2 to practise on 2020-06-01, and 3 put off, the last to 2020-06-03.

## Limits
- A line that's whole JSON is read as one review. In any other, a whole review that could also be
  read as part of a cut one counts. So if an app keeps a copy of a review in a field of its own, and
  dies just after writing that copy, the copy counts. So do two cut reviews that happen to spell a
  whole one, which takes a field with a name such as `}`.
- A late review of an old version of a card counts before any review of a newer one, whatever their
  times. So an `again` from a phone that still showed the old wording may not bring the card back.
- `explain` has only the last update. An explanation that was never printed is lost once a later
  update changes something.
- Removing the `history` while a counted log is unretired can count that log twice. Removing it
  while there's a daily limit loses the earned dates, and the planned ones take their place. It
  also loses any passed-over review that's no longer in a log.
- A `carry` from before daily limits refuses progress that has one. `--per-day off` mends that.
- A `carry` from before reviews were passed over refuses progress that has such a review, or had
  one before the last update that changed something. One from before the year 9999 was passed over
  refuses progress that has a review of that year, or of a revision beyond 2^56.
- There's no way to discard a review that has been saved. One from a clock that's ahead counts once
  its time comes, so [mend it](#reviews-that-are-ahead) before then.
- A mended review's old time isn't remembered. If its old line comes back, as from a sync, once the
  review has counted or is kept, updates are refused until you remove that line. While the review is
  still passed over, the line is treated as another mend, so mend the time again.
- A passed-over review's revision may arrive without its card. Updates are then refused until you
  remove its line from the logs. After that it just stays passed over.
- A review from a clock that's behind counts on the date that it gives, with no warning, and can't
  be mended afterwards. If a clock was wrong, put the times right in the log before you update.
- Putting back older progress silently loses the reviews whose logs have since been replaced. So
  keep a copy of each log, and add those lines to reviews.jsonl again. Repeats do no harm.
- The end of a review whose start or middle was overwritten by zeros is damage, and is refused. On
  the line that the refusal names, write that review out again, or remove what's left of it.
- The log mustn't be a link to the retired log, or later updates exit with 3. Keep it a plain file.
  If an update has left the retired log as a link to itself, remove that link.

## What's proved
The proofs are about runs that don't panic or run out of memory. That there are no panics is only
tested, and so is all that's printed, including the explanation and the warnings. The rules on
reviews are about those that were read from a log: what a line's JSON means, and what's refused as
damage, are only tested. A card's date here is its earned date, unless a rule is about a plan.

- **The deck.** A deck is accepted exactly if its revisions are numbered in order and each change
  fits the cards that are there. Its cards, and where each came from, are then just what the changes
  say ([src/changes.stet](src/changes.stet)). The spelling of the JSON is only tested.
- **Each review counts once.** An update adds each review of the two logs that the history lacks, in
  the order that they arrived and as it was first written, and drops none. A repeat of one that
  counts is never an error, and no update alters or moves one that counts or is kept by `--to`. The
  retired log's reviews are never added to progress that has no history. Telling whether two reviews
  are the same, or differ only in time, is only tested.
- **Mending a time.** A review that's passed over is replaced, in its place, by the first line that
  gives it another time, unless a line still has the old one. That's before any review is let count.
- **Which reviews are refused.** One that doesn't count yet is refused exactly if a different review
  has its id (other than a saved one that it mends), its revision is in the deck but didn't have its
  card, or that card changed before the history began. So being ahead is no reason. That a line is
  read as a review however late its time or revision is only tested.
- **Reviews that are ahead.** After an update, a review in the history counts exactly if it did
  before, or it isn't ahead and has a card to count for. The cards and the plan are those that the
  update would give if the logs had no review that's ahead, unless such a line mends a time
  ([src/passing_over.stet](src/passing_over.stet)). For each review in the logs that's passed over,
  the update makes a warning with its line's number. That it names the right log and reason is only
  tested.
- **Reading a log.** In a log that's accepted, a line that's just a review is read as that review.
  Any other line is divided into parts, with no byte left out. The parts that are reviews are read
  in order, and the others are marked as unfinished unless they're blank. That it's divided in the
  right places, so that each whole review is found after a crash, is only tested.
- **It counts for the card as it was.** Once the learner reaches the revision of a review that
  counts, it's applied to the version of the card that was in that revision, and to no other. A
  version's reviews are applied in order of time, and ties in order of arrival. A review's day is
  the date in its own offset. The cards that a learner started with begin with the progress that
  they had.
- **Merges and new meanings.** For each change after the history starts, a merged card begins with
  the lowest level and the earliest date of all the cards that the merge names, and is unlearned
  exactly if one of them is. An added card and a `new` part begin unlearned. A reworded card and a
  `kept` part begin where the old card ended ([src/carrying.stet](src/carrying.stet)).
- **Skipping revisions.** Several updates in a row end with the same reviews and cards as a single
  update to the same revision. That's if the same reviews arrive in the same order, the last update
  has the single one's deck and clock, no earlier one had a later deck or clock, and the first mends
  the same times as the single one, and the others none. Nor does stopping on the way get a learner
  stuck: if a single update would take their file and reviews with no time to mend, then so does the
  one after the stop, even once the deck has more revisions
  ([src/skipping.stet](src/skipping.stet)). Mending a time at a later stop is only tested.
- **The plan.** Apart from cards just forgotten, which stay today, no day gets more cards than it
  has places. Every studied card keeps its level and gets a day, never before today or its earned
  date, and waits only through days that are full of cards ahead of it in the order above. No other
  card gets a date. A plan is refused only if it doesn't fit in the calendar
  ([src/planning_proofs.stet](src/planning_proofs.stet)). Finding the local date is only tested.
- **Earlier plans leave no trace.** On the same terms, whatever limits earlier updates had, the same
  reviews in the same order come to the same earned cards, and with the same limit and today, to the
  same plan. An update saves the limit that it was given, or else the remembered one. After `off`,
  it saves no limit, and the cards have their earned dates.
- **Published revisions.** Of two good decks, one passes the comparison of `--against` exactly if it
  has the other's name and revisions, apart from their wording. The same history then comes to the
  same levels and dates in both, earned or planned, at each published revision. Both have a card for
  the same reviews of those revisions, and progress that was saved with the published deck is still
  accepted, if the new revisions have the cards of any reviews that it keeps for them
  ([src/wording.stet](src/wording.stet)). That the command compares the two files that it was given,
  and which revision it names, are only tested.
- **What's saved.** The saved file holds the whole history and the cards that it comes to, with any
  limit and its plan, and reads back as that, even with a shorter copy of the deck if that has the
  learner's revision. A dry run and a refused update save nothing, and any other that succeeds has
  saved. That an update with good files goes through is only tested.
- **Retiring the log.** The log is retired only after a save that holds every review that was read
  from both logs. The retired log is replaced only if Linux said, before it was read, that no app
  had it open for writing. An update that saves and succeeds has retired any log that it found,
  unless Linux couldn't answer. This is all about the order of an update's own steps. What a crash,
  a second update or a study app does between them is only tested.
- **The commands.** Only `update` can change a file, and it passes on `--dry-run`, `--to`,
  `--per-day` and `--today` as they were read. Reading the command line is only tested.
- **The schedule.** The grade `again` earns level 0 and the review's own day, and no review earns a
  date more than 365 days after its day. A daily limit may still plan the card for later. The other
  levels and days are only tested.

## What's tested, or checked as it runs
- Generated decks and logs are compared with a model that takes the revisions one by one. They have
  merges and splits of up to five cards, times in three zones, ties, late reviews, and repeats in
  any offset. One test runs the command on them, with the deck and log growing between updates.
- Plans are compared with a model that fills the days one by one. One test runs the command for a
  learner whose limit keeps changing, beside one who never has any.
- One test runs the command for a learner whose deck lags behind their reviews, and whose app's
  clock is sometimes wrong, beside one whose logs have no review that's ahead.
- One runs it for a learner who mends their times, and compares them with the model. Another gives a
  learner with kept reviews shorter decks, beside one who has the longest. Others draw far-off times
  and revisions, and spellings of the learner's folder.
- Logs are generated from whole reviews, reviews cut at any byte, zeros and line ends, in any order,
  and have to read back as just the whole reviews.
- A kill, a power cut and a failing disk are simulated at each file operation of an update, and so
  are a second command and an app that adds a review. A script tries real kills and open files.
- The command line, the exit codes, the file formats and all that's printed, including the
  explanation, are tested by examples. On generated decks, the explanation's practice dates are
  compared with the saved ones.
- Whenever progress with a history is read, its cards are checked against that history, and against
  its plan if it has one.
- With 20,000 cards, 1,000 revisions and a million reviews, a run takes 2 to 6 s and up to 850 MB,
  with or without a daily limit, and even if every review is ahead or mended. That was measured by
  hand, and a script checks the answers for 200,000 reviews.
