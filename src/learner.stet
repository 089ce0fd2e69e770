// A learner's folder, and all that's done to the files in it.
//
// An update takes effect when the progress file is replaced. The log is retired after that, and if
// a crash comes in between, the next update finds that it has those reviews and just retires it.
//
// The study app takes no lock, so it may add a review after the log has been read. That's why the
// log is retired by a rename and not removed, and why each update reads the retired log again.
import file_changes
import io
import zone
import ./catching_up { catch_up }
import ./deck { Deck, RevisionNumber }
import ./limit_options { LimitOptions, next_limit }
import ./planning { Plan }
import ./progress_file { Saved, holds, keeps_history }
import ./refusal { Refusal, refusal }
import ./review_log { LogFile, parse_log }
import ./reviews { includes }
import ./skipping { is_update }
import ./warnings { warns_of }

fn progress_path(folder: Path) -> Path { "{folder}/progress.json" }
fn log_path(folder: Path) -> Path { "{folder}/reviews.jsonl" }
fn retired_path(folder: Path) -> Path { "{folder}/reviews.retired.jsonl" }

// Reading a named pipe could wait forever. A folder or a missing file is left for the read to find.
fn check_not_special(path: Path) {
  stat = io.stat(path) else return
  if stat.kind is not :file and stat.kind is not :folder { fail io.error(path, :not_file) }
}

// A save replaces the whole file at once, so a reader needs no lock.
pub fn read_progress(deck: Deck, folder: Path) -> Saved {
  path = progress_path(folder)
  check_not_special(path)
  parse_progress(deck, path, io.read(path))
}

fn parse_progress(deck: Deck, path: Path, source: [u8]) -> Saved {
  progress_file.parse(deck, source) catch e { fail refusal("{path.display()}: {e.reason}") }
}

pub data Outcome { saved: Saved, plan: Plan?, has_changed: Bool, warnings: List<Text> }

// Another program could still add to the retired log, so it can't be replaced yet.
pub data RetiredLogInUse { path: Text }

// What becomes of the log once the progress is saved. It's left where it is if Linux can't tell
// whether the retired log is open. That does no harm, since its reviews are repeats the next time.
type Retirement = no_log | retire | leave

pub fn update(
  deck: Deck,
  folder: Path,
  revision: RevisionNumber,
  is_dry_run: Bool,
  options: LimitOptions,
) -> Outcome {
  // The log is retired only after the progress has been saved.
  claim before io.rename(_, _, _) { file_changes.Snapshot.replace_if_unchanged returned _ }

  // What's saved is what was in the file, caught up with the retired log and then the log.
  claim before file_changes.Snapshot.replace_if_unchanged(seen, path, bytes, _) {
    path == progress_path(folder)
      and seen.bytes is some(source)
      and any catch_up(_, found, _, logs, now, limit) returned saved {
        saved.limit == limit
          and are_the_logs(logs, folder)
          and is_update(source, bytes, deck, revision, logs, now, found, saved)
      }
  }

  // The cards may already include a retired review, so one is only offered to progress that has a
  // history to tell by.
  claim before file_changes.Snapshot.replace_if_unchanged(seen, _, _, _) {
    (seen.bytes is some(source) and keeps_history(source)) or has_no_reviews(retired_path(folder))
  }

  // The rename loses no review. The saved file has all that was read from the log, and all that the
  // retired log held once Linux had said that no app was writing to it.
  claim before io.rename(from, to, _) {
    from == log_path(folder)
      and to == retired_path(folder)
      and io.is_open_for_writing(to) returned _
      and any file_changes.Snapshot.replace_if_unchanged(_, path, bytes, _) returned _ {
        path == progress_path(folder) and any saved: Saved {
          holds(bytes, deck, saved)
            and has_all_of(from, saved)
            and after io.is_open_for_writing(_) returned is_open {
              is_open == false and (is_missing(to) or has_all_of(to, saved))
            }
        }
      }
  }

  // An update that succeeds has saved the progress, and has retired the log if there was one and
  // Linux could tell that it was safe to.
  claim if succeeds and not is_dry_run {
    file_changes.Snapshot.replace_if_unchanged returned _
      and (io.rename returned _
        or is_missing(log_path(folder))
        or io.is_open_for_writing(retired_path(folder)) returned none)
  }

  // It's refused only if a file's contents or the plan are, and reviews are judged by this
  // machine's clock.
  claim if fails Refusal(_) {
    progress_file.parse failed _
      or parse_log failed _
      or check_retired failed _
      or catch_up failed _
      or Saved.plan failed _
      or progress_file.encode failed _
  }

  claim before catch_up(_, _, _, _, now, _) {
    any Clock.now() returned time { time == now }
  }

  // The limit is the one that was asked for, or else the saved one.
  claim before catch_up(_, found, _, _, now, limit) {
    any next_limit(remembered, asked, time) returned next {
      remembered == found.limit and asked == options and time == now and next == limit
    }
  }

  // Each review in the logs is accepted or gets a warning, in a dry run too.
  claim if succeeds {
    any catch_up(_, _, _, logs, _, _) returned saved {
      are_the_logs(logs, folder) and every file in logs {
        warns_of(result.warnings, saved.progress, file.name, file.log.entries)
      }
    }
  }

  // A dry run writes nothing, and nor does an update that's refused.
  claim if is_dry_run or fails Refusal(_) or fails RetiredLogInUse(_) or fails zone.UnknownZone(_) {
    file_changes.Snapshot.replace_if_unchanged never called
  }

  claim never uses files except [
    files.read,
    io.Folder.open_to_edit,
    io.Folder.lock,
    file_changes.Snapshot.replace_if_unchanged,
    io.rename,
  ]

  // Surviving a crash rests on this order: lock, read, save, and only then rename.
  _lock = io.Folder.open_to_edit(folder).lock()

  path = progress_path(folder)
  check_not_special(path)
  snapshot = file_changes.snapshot(path)
  found = parse_progress(deck, path, snapshot.bytes else fail io.error(path, :missing))
  (logs, retirement) = read_logs(folder, found)

  outcome = work_out(deck, folder, found, revision, logs, retirement, options)
  if is_dry_run { return outcome }

  // Save even if nothing changed: a run that was killed may not have got its save to the disk.
  snapshot.replace_if_unchanged(path, progress_file.encode(deck, outcome.saved))
  if retirement is :retire { io.rename(log_path(folder), retired_path(folder)) }
  outcome
}

// What the update comes to. This touches none of the learner's files.
fn work_out(
  deck: Deck,
  folder: Path,
  take found: Saved,
  revision: RevisionNumber,
  logs: [LogFile],
  retirement: Retirement,
  options: LimitOptions,
) -> Outcome {
  before = found.progress.mark()
  now = Clock.now()
  limit = next_limit(found.limit, options, now)
  saved = catch_up(deck, found, revision, logs, now, limit)
  plan = saved.plan(deck)

  name = progress_path(folder).display()
  var warned = warnings.about_reviews(deck, saved.progress, name, logs, now)
  if retirement is :leave {
    warned.push(
      warnings.log_not_retired(log_path(folder).display(), retired_path(folder).display())
    )
  }

  has_changed = not saved.progress.mark().is_level_with(before)
  Outcome { saved, plan, has_changed, warnings: warned }
}

// Returns the logs that are there, with the retired one first. The retirement is a separate value
// so that the logs, which may be large, are freed before the save.
fn read_logs(folder: Path, found: Saved) -> (List<LogFile>, Retirement) {
  log = read_log(log_path(folder))

  // This has to come before the retired log is read. Apps don't open that by its name, so if nobody
  // has it open now, then what we read is all that it will ever hold.
  retirement: Retirement = if log is none {
    :no_log
  } else {
    choose_retirement(retired_path(folder))
  }

  var logs = List<LogFile>()
  if read_log(retired_path(folder)) is some(file) {
    check_retired(file, found, folder)
    logs.push(file)
  }

  if take log is some(file) { logs.push(file) }
  (logs, retirement)
}

fn choose_retirement(retired: Path) -> Retirement {
  is_open = io.is_open_for_writing(retired) else return :leave
  if is_open { fail RetiredLogInUse { path: retired.display() } }
  :retire
}

fn read_log(path: Path) -> LogFile? {
  check_not_special(path)
  source = io.read(path) catch io.Error { reason: :missing, .. } { return none }
  log = parse_log(source) catch e { fail refusal("{path.display()}: {e.reason}") }
  LogFile { name: path.display(), log }
}

// A log is only retired once a history has been saved. If that's gone, there's no telling whether
// the cards are from before these reviews or after them.
fn check_retired(retired: LogFile, found: Saved, folder: Path) {
  claim succeeds == (found.had_history or retired.log.entries.is_empty())

  if found.had_history or retired.log.entries.is_empty() { return }
  fail refusal(
    "{retired.name}: the progress has no history, so it may have counted these reviews already. Remove this file, or to count them, move its lines to {log_path(folder).display()}"
  )
}

spec fn is_missing(path: Path) -> Bool {
  any io.read(from, _) failed error { from == path and error.reason is :missing }
}

spec fn is_log_at(path: Path, file: LogFile) -> Bool {
  any io.read(from, _) returned contents {
    from == path and any parse_log(source) returned log { source == contents and log == file.log }
  }
}

spec fn has_no_reviews(path: Path) -> Bool {
  is_missing(path) or any io.read(from, _) returned contents {
    from == path
      and any parse_log(source) returned log { source == contents and log.entries.is_empty() }
  }
}

spec fn are_the_logs(logs: [LogFile], folder: Path) -> Bool {
  retired = retired_path(folder)
  newer = log_path(folder)
  match logs {
    [] => is_missing(retired) and is_missing(newer)
    [only] => (is_log_at(retired, only) and is_missing(newer))
      or (is_missing(retired) and is_log_at(newer, only))
    [first, second] => is_log_at(retired, first) and is_log_at(newer, second)
    else => false
  }
}

// Whether the progress has every review that was read from this log.
spec fn has_all_of(path: Path, saved: Saved) -> Bool {
  any io.read(from, _) returned contents {
    from == path and any parse_log(source) returned log {
      source == contents
        and every entry in log.entries { includes(saved.progress.reviews, entry.review) }
    }
  }
}
