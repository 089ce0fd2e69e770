// Words what each command prints, and why it should be tried again. An update's warnings are in
// warnings.stet, and a refusal is worded by the check that makes it.
import io
import zone
import ./deck { Deck, Step, Version }
import ./deck_file { Face }
import ./learner { Outcome, RetiredLogInUse }
import ./limit_options { LimitChange }
import ./planning { Plan }
import ./progress { Mark, Progress, with_accepted }
import ./progress_file { Saved }
import ./schedule { Memory }
import ./tracing { Course, follow }

pub fn update(deck: Deck, outcome: Outcome, is_dry_run: Bool, per_day: LimitChange?) -> Text {
  changes = if outcome.has_changed {
    explanation(deck, outcome.saved, outcome.plan)
  } else {
    revision = outcome.saved.progress.revision
    "Nothing is new at revision {revision}. `carry explain` repeats the last update.\n"
  }

  ending = if per_day is some(:off) {
    "\nThere's no daily limit.\n"
  } else {
    plan_ending(outcome.plan)
  }

  could_seem_saved = is_dry_run and (outcome.has_changed or not ending.is_empty())
  notice = if could_seem_saved { "This is a dry run, so nothing was saved.\n" } else { "" }
  notice + changes + ending
}

pub fn last_update(deck: Deck, saved: Saved) -> Text {
  plan = saved.plan(deck)
  explanation(deck, saved, plan) + plan_ending(plan)
}

// Every card of the learner's revision, with its practice date if it has one.
pub fn practice_dates(deck: Deck, saved: Saved) -> Text {
  progress = saved.progress
  plan = saved.plan(deck)
  standing = progress.standing(deck)
  var dated = List<Dated>(), unlearned = ""
  for version in deck.versions {
    if not version.is_in(progress.revision) { continue }
    if standing.cards.get(version.face.card) is some(memory) {
      dated.push(with_date(version.face, memory, plan))
    } else {
      unlearned.add("  unlearned            {name(version.face)}\n")
    }
  }

  title = "{deck.name}, revision {progress.revision} of {deck.latest()}"
  "{title}\n{date_lines(dated)}{unlearned}{plan_ending(plan)}"
}

pub fn deck_summary(deck: Deck) -> Text {
  count = deck.card_count(deck.latest()).with_noun("card")
  "{deck.name} is at revision {deck.latest()}, with {count}.\n"
}

pub fn log_in_use(log: RetiredLogInUse) -> Text {
  "{log.path}: a study app is still writing to it, so close that app and try again"
}

pub fn unknown_zone(unknown: zone.UnknownZone) -> Text {
  "{unknown}. Or give the date with --today"
}

pub fn lost_output(error: io.Error) -> Text { "the output is incomplete: {error.unquoted()}" }

fn name(face: Face) -> Text { "{face.welsh} ({face.english})" }

data Dated { face: Face, memory: Memory }

// The card with its planned date if there's a plan, and otherwise the one that it earned.
fn with_date(face: Face, earned: Memory, plan: Plan?) -> Dated {
  Dated { face, memory: if plan is some(made) { made.planned[face.card] } else { earned } }
}

// A line for each card, soonest first.
fn date_lines(cards: [Dated]) -> Text {
  var lines = ""
  for card in cards.sorted_by(card => card.memory.due) {
    lines.add("  {card.memory.due}  level {card.memory.level}  {name(card.face)}\n")
  }

  lines
}

// Explains the last update that changed something.
fn explanation(deck: Deck, saved: Saved, plan: Plan?) -> Text {
  progress = saved.progress
  mark = saved.before_last_update
  if mark.is_level_with(progress.mark()) { return "No update has changed anything yet.\n" }

  before = courses_at(deck, progress, mark)
  after = courses_at(deck, progress, progress.mark())
  var applied = 0, reviewed = "", changed = List<Dated>()
  for at, version in deck.versions {
    if version.since > progress.revision { break }
    course = after[at]
    is_new = version.since > mark.revision
    was = if is_new { course.first } else { before[at].last }
    count = course.reviews.size - before[at].reviews.size
    applied += count
    if count > 0 {
      levels = "from {level(was)} to {level(course.last)}"
      reviewed.add("  {studied_name(version, progress)}: {count.with_noun("review")}, {levels}\n")
    }

    memory = course.last else continue
    if version.is_in(progress.revision) and (is_new or was != memory) {
      changed.push(with_date(version.face, memory, plan))
    }
  }

  var text = heading(deck, progress, mark, applied) + section("Reviews", reviewed)
  for revision in deck.revisions[mark.revision..progress.revision] {
    note = if revision.note is some(line) { ": {line}" } else { "" }
    steps = revision.steps.map(step => step_lines(deck, after, step)).join("")
    text.add(section("Revision {revision.number}{note}", steps))
  }

  text + section("New practice dates", date_lines(changed))
}

fn courses_at(deck: Deck, progress: Progress, mark: Mark) -> List<Course> {
  with_accepted(progress.reviews[..mark.reviews], mark.passed_over, reviews => {
    follow(deck, progress.start, reviews, mark.revision)
  })
}

// The blank line and the summary that end the output while there's a limit.
fn plan_ending(plan: Plan?) -> Text {
  made = plan else return ""
  today = made.limit.today
  count = made.planned.count((_, memory) => memory.due == today).with_commas()
  put_off = made.put_off()
  delays = if put_off.max() is some(last) {
    "{put_off.size.with_commas()} put off, the last to {last}"
  } else {
    "none put off"
  }

  "\nAt most {made.limit.per_day.with_commas()} a day: {count} to practise on {today}, and {delays}.\n"
}

// A card's name, which for a card that has changed since also says which version is meant.
fn studied_name(version: Version, progress: Progress) -> Text {
  if version.until is some(end) and end <= progress.revision {
    return "{name(version.face)}, as it was before revision {end}"
  }

  name(version.face)
}

fn heading(deck: Deck, progress: Progress, mark: Mark, applied: Int) -> Text {
  moved = if mark.revision == progress.revision {
    "stayed at revision {mark.revision}"
  } else {
    "moved from revision {mark.revision} to {progress.revision}"
  }

  kept = progress.reviews.count(review => progress.is_kept(review))
  keeping = if kept > 0 { ", keeping {kept.with_commas()} for a later revision" } else { "" }
  "{deck.name}: {moved} and applied {applied.with_noun("review")}{keeping}.\n"
}

fn section(title: Str, lines: Str) -> Text {
  if lines.is_empty() { "" } else { "\n{title}\n{lines}" }
}

fn level(memory: Memory?) -> Text {
  if memory is some(known) { "level {known.level}" } else { "unlearned" }
}

fn step_lines(deck: Deck, courses: [Course], step: Step) -> Text {
  match step {
    :added(card) => "  Added {card_name(deck, card)}: unlearned\n"
    :reworded(source, card) => "  Reworded {card_name(deck, source)} as {card_name(deck, card)}: still {level(courses[card].first)}\n"
    :split(source, parts) => {
      var lines = "  Split {card_name(deck, source)}\n"
      for part in parts {
        why = if deck.versions[part].sources.is_empty() { "a new meaning, so" } else { "still" }
        lines.add("    into {card_name(deck, part)}: {why} {level(courses[part].first)}\n")
      }

      lines
    }
    :merged(sources, card) => {
      var lines =
        "  Merged into {card_name(deck, card)}: {level(courses[card].first)}, the weakest of\n"
      for source in sources {
        lines.add("    {card_name(deck, source)}: {level(courses[source].last)}\n")
      }

      lines
    }
    :retired(card) => "  Retired {card_name(deck, card)}: it was {level(courses[card].last)}\n"
  }
}

fn card_name(deck: Deck, at: Size) -> Text { name(deck.versions[at].face) }
