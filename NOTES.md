# Notes

## Open questions
- Should a mended review's old line be ignored if it comes back, as from a sync? By the ticket's
  rules it's just another new time, so the old time isn't remembered. If the review has counted, the
  line refuses updates until it's removed. If it's still passed over, the line mends it back.

## What must always hold
1. Each of my reviews counts exactly once, however often it turns up in a log, and however its time
   was written or mended. One that's ahead is kept, and counts in the first update in which it no
   longer is. Nothing alters one that has counted.
2. A review counts for the card as it was when I studied it.
3. A merged card takes the weakest progress of its sources.
4. A meaning that I have never studied starts unlearned.
5. Skipping revisions leaves me with the same cards and dates as taking them one by one. With a
   daily limit, that's for the same limit and the same today.
6. If an update is interrupted, I have my old progress or my new progress, no review is lost, and
   running it again finishes the job.
7. An update that is refused changes none of my files.
8. However often my app crashes and carries on, each review that it wrote whole counts exactly once,
   and one that it cut short never counts or blocks an update.
9. A deck that passes `check --against` gives every learner the same levels and dates, at each
   published revision, as the published deck does.
10. With a daily limit, no day gets more cards than it has places, apart from cards just forgotten.
    Every studied card gets a day, never before its earned date, and none waits past a day that had
    room for it.
11. Earlier plans leave no trace. The same history, revision, limit and today give the same dates,
    and `--per-day off` gives the levels and dates that I'd have had with no limit ever.
12. No review's date or revision gets an update refused just for being too late for this clock or
    this copy of the deck. A review that's ahead changes no level or date in that update.
13. No review in a log is passed over without a warning.

## Other rules that a user would notice
- Each part of a split has to say `kept` or `new`. There is no default.
- A review of an older revision that arrives after the learner has moved on still counts for the
  card as it was, and is carried forward. For that, the progress keeps every review, and grows.
- Reviews of one version of a card count in order of time, and ties in the order that they arrived,
  with the retired log's before the log's. Reviews of an older version count before those of a newer
  one, whatever their times.
- Every review moves the level, even a second one on the same day, or one before the card was due.
- A review's day is the date in its own offset. The machine's time zone only gives a plan its today.
- With `--to`, reviews of later revisions are kept in the progress, and count when it gets there.
  Any copy of the deck that has the learner's own revision leaves them kept, with no warning.
  Progress never goes back to an earlier revision, so a deck that ends before it is refused.
- One bad review refuses the whole update, and the message names its line. That's damage that no
  crash leaves, an id that a different review has (unless it mends that one's time), or a card that
  wasn't in a revision that the deck has, even if the review is ahead.
- So is a review of a card that changed before the progress's history begins, since the progress
  that it would apply to isn't known.
- A review that was passed over keeps its id, and its place in the order of arrival. One that an
  update has accepted is never passed over later, even if the clock goes back.
- A year of five digits, or a revision that doesn't fit in a signed 64-bit number, is damage.
- If a log still has a review's old time, the refusal names the line with the new one. Of two new
  times, it names the later line.
- An update that only mends a time to another that's ahead saves that, and says that nothing is new.
- A review from 9998-12-31 in UTC on is ahead whatever the clock says, since in some offset the
  calendar has no room for its practice date.
- Each update warns of every line of either log whose review it passes over. The passed-over reviews
  that are in neither log any more share one warning, with their number and the last one's reason.
- If a passed-over review's revision arrives and has no card for it, it refuses the update while a
  log has its line. Once neither does, it just stays passed over, since there's no line to remove.
- The start of a review is any start of a JSON object in which none of a review's five fields is an
  object or an array. Its values aren't judged otherwise, and it may end inside a character or a
  byte-order mark. Spaces may come between the pieces of a line.
- A line has one warning for all its cut reviews and zeros, which gives the zeros as a count. Each
  update repeats it while either log has that line.
- An app's own fields in a review are ignored, and aren't kept in the history. An unknown field in
  the deck or the progress is refused.
- A missing progress.json is an error, and never a new learner. A missing log means no new reviews.
- Progress with no history is refused if the retired log has reviews, since it may have counted
  them, even if they're ahead now. So to start a learner over, remove the retired log too. The log's
  reviews are taken as new.
- A split or a merge may reuse the id of a card that it ends. An id that's added again after it was
  retired is a new card, and starts unlearned.
- Wording in a published revision may be mended. `update` only refuses an edit that would alter that
  learner's levels or earned dates, even where a plan would hide it, and saved cards that were
  edited by hand.
- `check DECK --against PUBLISHED` refuses another name, or else the first published revision that's
  missing or differs in more than `welsh`, `english` and `note`. Even a harmless change of order is
  refused. Before that, each has to be a good deck, and DECK's fault is reported first.
- `--today` may be any date, even one before the last plan's. It has no effect without a limit, and
  a review's time is still judged by this machine's clock.
- If a plan needs the local date and the machine's time zone is unknown, the update changes nothing
  and exits with 3. It doesn't guess UTC. No other run looks at the time zone.
- `--per-day off` says that there's no daily limit even if there was none before.
- A dry run is refused if its plan would run past 9999-12-31, as the update would be.
- Updates of one learner take turns, by a lock on the folder.
- A link inside the learner's folder can't lead out of it, and a pipe there isn't read.
