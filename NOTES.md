# Notes
README.md explains the words [history, counted, kept, ahead and passed over](README.md#what-becomes-of-a-review).

## What must always hold
1. Each review that my app wrote whole counts exactly once, however often the app crashed or the
   review turns up in a log, and however its time was written or mended. Nothing alters one that has
   counted or is kept. One that the app cut short never counts or blocks an update.
2. A review counts for the card as it was when I studied it.
3. A merged card takes the weakest progress of its sources.
4. A meaning that I have never studied starts unlearned.
5. Skipping revisions leaves me with the same cards and dates as taking them one by one. With a
   daily limit, that's for the same limit and the same today.
6. If an update is interrupted, I have my old progress or my new progress, no review is lost, and
   running it again finishes the job.
7. An update that is refused changes none of my files.
8. No review gets an update refused just for being ahead. It's passed over, with a warning, and
   changes no level or date. It stays in my history, and is accepted by the first update in which
   it's no longer ahead and has a card.
9. A deck that passes `check --against` gives every learner the same levels and dates, at each
   published revision, as the published deck does.
10. With a daily limit, no day gets more cards than it has places, apart from cards just forgotten.
    Every studied card gets a day, never before its earned date, and none waits past a day that had
    room for it.
11. Earlier plans leave no trace. The same history, revision, limit and today give the same dates,
    and `--per-day off` gives the levels and dates that I'd have had with no limit ever.

## Other rules that a user would notice
### The deck
- Each part of a split has to say `kept` or `new`. There is no default.
- A split or a merge may reuse the id of a card that it ends. An id that's added again after it was
  retired is a new card, and starts unlearned.
- `check DECK --against PUBLISHED` reports a fault in DECK first, then one in PUBLISHED, then another
  name, and then the first published revision that's missing or edited. Even a harmless change of
  order is an edit.

### The learner's files
- A missing progress.json is an error, and never a new learner. A missing log means no new reviews.
- Progress never goes back to an earlier revision, so a deck that ends before it is refused.
- Progress whose cards don't follow from its history is refused, whether they or a published
  revision were edited, and even where a plan would hide the edit.
- Progress with no history is refused if the retired log has reviews, since it may have counted
  them, even if they're ahead now. So to start a learner over, remove the retired log too. The log's
  reviews are taken as new.
- An unknown field in the deck or the progress is refused. An app's own fields in a review are
  ignored, and aren't saved in the history.
- Updates of one learner take turns, by a lock on the folder.
- A link inside the learner's folder can't lead out of it, and a pipe there isn't read.

### Counting reviews
- Reviews of one version of a card count in order of time, and ties in the order that they arrived,
  with the retired log's before the log's. Being passed over doesn't lose a review its place.
- Every review moves the level, even a second one on the same day, or one before the card was due.
- One bad review refuses the whole update, even if it's ahead, and the message names its line. A
  review is bad if it has:
  - damage that no crash leaves, such as a year of five digits or a revision that doesn't fit in a
    signed 64-bit number;
  - the id of a different review, even a passed-over one, unless it mends that one's time;
  - a card that wasn't in its revision, if the deck has that revision; or
  - a card that changed before the history begins, since its progress back then isn't known.
- The start of a review is any start of a JSON object in which none of a review's five fields is an
  object or an array. Its values aren't judged otherwise, and it may end inside a character or a
  byte-order mark. Spaces may come between the pieces of a line.

### Passing over and mending
- A review from 9998-12-31 in UTC on is ahead whatever the clock says, since in some offset the
  calendar has no room for its practice date.
- If a log still has a review's old time, the refusal names the line with the new one. Of two new
  times, it names the later line.
- An update that only mends a time to another that's ahead saves that, and says that nothing is new.

### Warnings
- Each update repeats a line's warnings while either log has that line. There's one for each review
  on it that's passed over, and one for all its cut reviews and zeros, with the zeros as a count.
- The warning for the passed-over reviews that are in neither log gives their number, and the last
  one's reason.

### The daily limit
- `--today` may be any date, even one before the last plan's. It has no effect without a limit, and
  a review's time is still judged by this machine's clock.
- The machine's time zone is read only if a plan needs the local date. If it's unknown, the update
  changes nothing, and doesn't guess UTC.
- `--per-day off` says that there's no daily limit even if there was none before.
- A dry run is refused if its plan would run past 9999-12-31, as the update would be.
