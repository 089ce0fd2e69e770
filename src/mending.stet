// Lets a line in a log put right the time of a review that's passed over.
import ./deck_file { Line }
import ./progress { Progress }
import ./review_log { LogFile, reviews_in, reviews_of }
import ./reviews { Review, includes }

// The history, with the first new time that's offered for each review that's passed over, unless
// its old time is offered too.
pub spec fn mended(was: Progress, offered: [Review]) -> [Review] {
  was.reviews.map(saved => {
    if was.passed_over.has(saved.id) and not includes(offered, saved) {
      offered.first_where(review => review.is_same_but_for_time(saved)) else saved
    } else {
      saved
    }
  })
}

// A line that disagrees with what this leaves is refused when its log is taken in.
pub fn mend_times(edit progress: Progress, files: [LogFile]) {
  claim progress.reviews == mended(old progress, reviews_in(files))
  claim identical(progress.start, old progress.start) and progress.revision == old progress.revision
  claim identical(progress.passed_over, old progress.passed_over)

  if progress.passed_over.is_empty() { return }
  var mends = new_times(progress, files)
  if mends.is_empty() { return }
  drop_disputed(edit mends, progress, files)
  progress.mend(mends)
}

spec fn new_time(saved: Review, progress: Progress, offered: [Review]) -> Review? {
  if not progress.passed_over.has(saved.id) { return none }
  offered.first_where(review => review.is_same_but_for_time(saved) and not review.is_same_as(saved))
}

// The first line that has another time, for each review that's passed over.
fn new_times(progress: Progress, files: [LogFile]) -> Map<Line, Review> {
  claim every saved in progress.reviews {
    result.get(saved.id) == new_time(saved, progress, reviews_in(files))
  }

  var mends = Map<Line, Review>()
  for files_done, file in files {
    invariant every saved in progress.reviews {
      mends.get(saved.id) == new_time(saved, progress, reviews_in(files[..files_done]))
    }

    for done, entry in file.log.entries {
      invariant every saved in progress.reviews {
        mends.get(saved.id) == new_time(
          saved,
          progress,
          reviews_in(files[..files_done]) + reviews_of(file.log.entries)[..done],
        )
      }

      saved = progress.passed_over_like(entry.review) else continue
      if not saved.is_same_as(entry.review) and not mends.has(saved.id) {
        mends[saved.id] = entry.review
      }
    }
  }

  mends
}

spec fn has_undisputed(
  mends: Map<Line, Review>,
  all_mends: Map<Line, Review>,
  progress: Progress,
  offered: [Review],
) -> Bool {
  every saved in progress.reviews {
    is_disputed = progress.passed_over.has(saved.id) and includes(offered, saved)
    mends.get(saved.id) == if is_disputed { none } else { all_mends.get(saved.id) }
  }
}

// Drops the new time of each review whose old time is still in a log.
fn drop_disputed(edit mends: Map<Line, Review>, progress: Progress, files: [LogFile]) {
  claim has_undisputed(mends, old mends, progress, reviews_in(files))

  for files_done, file in files {
    spec earlier = reviews_in(files[..files_done])
    for done, entry in file.log.entries {
      invariant has_undisputed(
        mends,
        old mends,
        progress,
        earlier + reviews_of(file.log.entries)[..done],
      )

      saved = progress.passed_over_like(entry.review) else continue
      if saved.is_same_as(entry.review) { mends.swap_remove(saved.id) }
    }
  }
}

pub proof fn mending_spares_the_accepted(was: Progress, offered: [Review], review: Review) {
  require was.has_accepted(review)
  claim includes(mended(was, offered), review)
}
