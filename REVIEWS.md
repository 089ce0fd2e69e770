# Reviews

## 2027-01-08, at 1fad617

One small bug, and no lost review or wrong level or date. The examples use example/deck.json and a
copy of example/learner called `l`.

### Bug: a review dated in the year 9999 refuses the update
- **Input.** Add this line to `l/reviews.jsonl`, and run `carry update example/deck.json l`:

      {"id":"x","at":"9999-01-01T09:00:00Z","revision":1,"card":"ci","grade":"good"}

- **The right answer.** It applies the four good reviews, exits with 0, and warns `line 5: passed
  over: 9999-01-01T09:00:00Z is in the future`, as it does for 9998-12-31. The time is well formed
  and more than 24 hours ahead, and by the ticket and rule 12, an update is never refused just for
  that. Neither README.md nor NOTES.md calls that year damage.
- **What it did.** It exited with 1 and applied nothing, so the good reviews wait until the log is
  edited by hand: `line 5: at: must be a time such as 2026-09-01T18:30:00+01:00`. It does the same
  for `9999-12-31T23:59:59Z`, which many programs use as their greatest date.

### For the owner to decide
Each of these was seen, and could hurt a learner.

1. **A review from a wrong clock can't be put right.** Once an update has passed over one dated 2999,
   mending its time in the retired log, or sending it again with the right time, refuses the update
   with "a different review already has the id". README.md says only that editing doesn't mend it.
   If the clock was just a day or so fast, the review counts when that time comes, after the real
   ones in between: an earlier `easy` took a card that was just forgotten to level 2. This is the
   open question in NOTES.md.
2. **A review that was kept by `--to` locks out an older deck.** With a review of revision 3 in the
   log, update with `--to 2`. A copy of the deck that ends at revision 2 is then refused by `update`
   and `show`, though the progress is at revision 2. Had that copy seen the review first, it would
   have passed over it. NOTES.md says that an accepted review is never passed over later, but not
   that it refuses the update.
3. **A passed-over review can block a later update.** If its revision arrives without its card, the
   update is refused over a line of the retired log, which an earlier update had accepted. It goes
   through if the log happens to have been replaced by then. NOTES.md gives this rule.
4. **A clock that's behind gets no warning.** A `good` dated 1970 made a level 6 card due on
   1970-03-02, and such a review counts before all the real ones of that version.
5. **Removing the `history` is silent.** With a daily limit, the planned dates became the earned
   ones, and a passed-over review was lost. README.md gives this limit.
6. **A log that's a link to the retired log stops all later updates.** The first update counts its
   reviews and exits with 0, but leaves `reviews.retired.jsonl` as a link to itself. The next exits
   with 3, and "the path or the operation is invalid". It's an unlikely thing to set up.

Three limits that the owner has already accepted are as README.md says: a late review of an old
version, a copy of a review inside a cut one, and `--against` passing "water" edited to "tower".

### What was tried
- 4,199 updates of 700 random learners, against a model written for this review. They had lagging
  decks, wrong clocks, `--to`, changing limits, reused card ids, ties, repeats and logs with cut
  reviews and zeros. The cards, dates, warnings, dry runs and `explain` all agreed.
- Two apps writing while three updates ran and 1,067 were killed. All 4,438 reviews were saved once.
- The 24-hour edge, odd spellings of times and revisions, odd fields of an app's own, odd folder
  names, time zones, bad decks, and progress that's damaged or cut short.
- Symbolic, hard and dangling links, a deck on standard input or in the learner's folder, output
  sent into the learner's files, and full or closed outputs.
- Lines of up to 200,000 whole, cut or nested reviews took under a second. A million reviews, even
  all ahead or all tied, took 1 to 6 s. A progress file of 1.1 GB read back.
- Not tried: a real power cut, a network disk, and files that the user has no permission for.

## 2027-01-08, a second review, at b5c431e

One more small bug, and no lost review or wrong level or date in ordinary use. This review looked
where the one above didn't, and uses the same example files. The year 9999 bug is still there.

### Bug: `update` fails if the learner's folder is written as `l/.`
- **Input.** `carry update example/deck.json l/.`, as a loop over `learners/*/.` would give it. A
  full path that ends in `/.` does the same, and so does `--dry-run`.
- **The right answer.** It prints example/explanation.txt and exits with 0. The path names the same
  folder as `l`. `show` and `explain` accept it, and `update` accepts `.`, `l/./` and `l/sub/..`.
  Exit 3 is for a file that's missing, in use, or can't be read or written, and none is.
- **What it did.** It exited with 3 and changed nothing, with a message that names no path:

      carry: (an invalid path, such as one with a name that's empty, . or .., or contains a slash): the path or the operation is invalid

### For the owner to decide
1. **Putting back an older progress.json loses reviews silently.** Update, and copy progress.json.
   Log an `again` for `ci` and update, then log another card's review and update. Put the copy back
   and update: it exits with 0 and no warning, and `ci` is back at level 5 from level 0. Only the
   last log is kept, so a backup or a sync that's two logs old does this. README.md's limits don't
   mention it.
2. **Zeros over the start or middle of a review refuse the update.** If the review's end is still
   there after the zeros, it exits with 1 and "must be JSON" until the log is edited by hand. That's
   by the rule on other damage, but a power cut may save a later block and lose an earlier one. The
   lines were made by hand.
3. **One review with two offsets refuses the update.** Sent as `09:00:00Z` and again as
   `10:00:00+01:00`, with the same id, card, grade and day, it gets "a different review already has
   the id". A sync that rewrites times in UTC would do that. `+00:00` and `.000Z` count as repeats.

Two more accepted limits are as README.md says: `explain` has only the last update, and removing the
`history` while a counted log is unretired counts it twice.

### What was tried
- 1,233 updates with a real error or signal injected at one file system call, such as a full disk,
  an I/O error, Ctrl-C or a kill. Each left the old progress or the new, and running it again
  finished the job and left no stray file.
- Unreadable and read-only files and folders, and files of another owner.
- 3,000 updates of 600 random learners, with every line of the explanation, `explain` and `show`
  compared with a model written for this review. All agreed.
- Progress saved by three earlier versions of `carry`, and read by them again.
- A merge and a split of 200,000 cards, and 200,000 rewordings of one card, took about a second
  each. 200 MB of zeros in a log took 2 s. All of 100,000 warnings reached a stalled reader.
- Spellings of the folder and orders of options, repeated names and wrong types in progress.json,
  emoji and invisible characters in a deck, and odd fields of an app's own beside cut reviews.
- Still not tried: a real power cut, and a network disk.
