# Notes

## Open questions
SPEC.md is a short brief. These are the readings that the owner may want to overrule.

- **What is the "weakest" progress when the sources disagree?** One source may have the lower level
  and another the earlier practice date. The merged card takes both, so that a merge never puts off
  a practice that was due. If any source is unlearned, so is the merged card.
- **Which part of a split is "a new meaning"?** Only the volunteer knows, so each part has to say
  `kept` or `new`. There is no default.
- **What about a review of an older revision that arrives after the learner has moved on,** as from
  a phone that was offline? It still counts for the card as it was, and is carried forward. For
  that, the progress file keeps every review, and grows with them.
- **Which schedule, and which file formats?** The brief gives none. README.md has the ones chosen.

## What must always hold
1. Each of my reviews counts exactly once, however often it turns up in a log.
2. A review counts for the card as it was when I studied it.
3. A merged card takes the weakest progress of its sources.
4. A meaning that I have never studied starts unlearned.
5. Skipping revisions leaves me with the same cards and dates as taking them one by one.
6. If an update is interrupted, I have my old progress or my new progress, no review is lost, and
   running it again finishes the job.
7. An update that is refused changes none of my files.
