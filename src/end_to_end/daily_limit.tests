// Setting, keeping and removing a daily limit.
import server/scenarios { CommandResult, read_file, run_command, write_file }
import ../main {
  append, date_lines, dates, dry_run_heading, learner_files, log_name, nothing_new, refused,
  run_update, saved_cards, two_a_day, with_files,
}
import ../model { Event, Pick, played }
import ../planning { Limit, model_plan }
import ../samples { review_at }
import ./learners { with_example, with_new_learners }
import ./stories { MarchDay, Story, in_march }

// The deck of a learner who is back after three months, with most of their cards overdue.
const returning_deck = """
  \{"deck": "Cymraeg", "revisions": [
    \{"revision": 1, "changes": [
      \{"type": "add", "card": "ci", "welsh": "ci", "english": "dog"},
      \{"type": "add", "card": "cath", "welsh": "cath", "english": "cat"},
      \{"type": "add", "card": "de", "welsh": "de", "english": "south; right"},
      \{"type": "add", "card": "ty", "welsh": "tŷ", "english": "house"},
      \{"type": "add", "card": "dwr", "welsh": "dŵr", "english": "water"},
      \{"type": "add", "card": "llaeth", "welsh": "llaeth", "english": "milk"},
      \{"type": "add", "card": "llefrith", "welsh": "llefrith", "english": "milk"}]},
    \{"revision": 2, "changes": [
      \{"type": "split", "card": "de", "into": [
        \{"card": "de-south", "welsh": "de", "english": "south", "meaning": "kept"},
        \{"card": "de-right", "welsh": "de", "english": "right", "meaning": "kept"}]},
      \{"type": "merge", "cards": ["llaeth", "llefrith"],
        "into": \{"card": "llaeth", "welsh": "llaeth, llefrith", "english": "milk"}},
      \{"type": "add", "card": "afal", "welsh": "afal", "english": "apple"}]}]}
  """

const returning_progress = """
  \{"deck": "Cymraeg", "revision": 1, "cards": \{
    "ci": \{"level": 5, "due": "2020-03-20"},
    "cath": \{"level": 1, "due": "2020-03-10"},
    "de": \{"level": 2, "due": "2020-03-01"},
    "ty": \{"level": 1, "due": "2020-06-02"},
    "dwr": \{"level": 7, "due": "2020-09-01"},
    "llaeth": \{"level": 6, "due": "2020-04-25"},
    "llefrith": \{"level": 2, "due": "2020-02-20"}}}
  """

const two_a_day_ending =
  "\nAt most 2 a day: 2 to practise on 2020-06-01, and 3 put off, the last to 2020-06-03.\n"

fn with_returning_learner(scene: fn()) {
  files: [(Str, [u8])] = [("deck.json", returning_deck), ("sian/progress.json", returning_progress)]
  with_files(files, scene)
}

// A visit by a learner who may set, keep or remove a limit.
data LimitedVisit { events: List<Event>, stops_short_by: Pick, choice: Choice, today: MarchDay }
type Choice = one | two | keep | off
type LimitedVisits = List<LimitedVisit> where it.size <= 4

fn without_dates(lines: [Text]) -> List<Text> { lines.map(line => "{line[12..]}").sorted() }

test "a daily limit spreads the cards out, and update, explain and show say how" with scenarios {
  with_returning_learner(() => {
    explanation = """
      Cymraeg: moved from revision 1 to 2 and applied 0 reviews.

      Revision 2
        Split de (south; right)
          into de (south): still level 2
          into de (right): still level 2
        Merged into llaeth, llefrith (milk): level 2, the weakest of
          llaeth (milk): level 6
          llefrith (milk): level 2
        Added afal (apple): unlearned

      New practice dates
        2020-06-01  level 2  llaeth, llefrith (milk)
        2020-06-02  level 2  de (right)
        2020-06-03  level 2  de (south)

      """

    shown = """
      Cymraeg, revision 2 of 2
        2020-06-01  level 1  cath (cat)
        2020-06-01  level 2  llaeth, llefrith (milk)
        2020-06-02  level 1  tŷ (house)
        2020-06-02  level 2  de (right)
        2020-06-03  level 5  ci (dog)
        2020-06-03  level 2  de (south)
        2020-09-01  level 7  dŵr (water)
        unlearned            afal (apple)

      """

    expect run_update(two_a_day) == CommandResult { stdout: explanation + two_a_day_ending }
    expect run_command("explain deck.json sian").stdout == explanation + two_a_day_ending
    expect dates() == shown + two_a_day_ending
  })
}

test "the limit is remembered, and each update plans afresh until it's off" with scenarios {
  with_returning_learner(() => {
    expect run_update(two_a_day).exit_code == 0
    append(log_name, [
      review_at("a", "2020-06-01T09:00:00Z", 2, "cath", "again"),
      review_at("b", "2020-06-01T09:05:00Z", 2, "llaeth", "good"),
    ])
    explanation = """
      Cymraeg: stayed at revision 2 and applied 2 reviews.

      Reviews
        cath (cat): 1 review, from level 1 to level 0
        llaeth, llefrith (milk): 1 review, from level 2 to level 3

      New practice dates
        2020-06-01  level 0  cath (cat)
        2020-06-08  level 3  llaeth, llefrith (milk)

      """

    expect run_update("--today 2020-06-01").stdout
      == "{explanation}\nAt most 2 a day: 1 to practise on 2020-06-01, and 3 put off, the last to 2020-06-03.\n"

    ending =
      "\nAt most 2 a day: 2 to practise on 2020-06-05, and 3 put off, the last to 2020-06-07.\n"
    expect run_update("--today 2020-06-05").stdout == nothing_new + ending
    expect run_command("explain deck.json sian").stdout
      == explanation.replace("2020-06-01", "2020-06-05") + ending

    expect run_update("--per-day 10000 --today 2020-06-05").stdout
      == "{nothing_new}\nAt most 10,000 a day: 5 to practise on 2020-06-05, and none put off.\n"

    expect run_update("--per-day off").stdout == "{nothing_new}\nThere's no daily limit.\n"
    expect dates() == """
      Cymraeg, revision 2 of 2
        2020-03-01  level 2  de (south)
        2020-03-01  level 2  de (right)
        2020-03-20  level 5  ci (dog)
        2020-06-01  level 0  cath (cat)
        2020-06-02  level 1  tŷ (house)
        2020-06-08  level 3  llaeth, llefrith (milk)
        2020-09-01  level 7  dŵr (water)
        unlearned            afal (apple)

      """
  })
}

test "a review that's kept for a later revision takes one of today's places" with scenarios {
  with_returning_learner(() => {
    append(log_name, [
      review_at("a", "2020-06-01T00:20:00+01:00", 1, "ci", "again"),
      review_at("b", "2020-06-01T00:30:00+01:00", 1, "ci", "good"),
      review_at("c", "2020-06-01T23:30:00-03:00", 2, "afal", "good"),
    ])
    files = learner_files()
    said = run_update("--to 1 --dry-run --per-day 3 --today 2020-06-01").stdout
    expect said == dry_run_heading + """
      Cymraeg: stayed at revision 1 and applied 2 reviews, keeping 1 for a later revision.

      Reviews
        ci (dog): 2 reviews, from level 5 to level 1

      New practice dates
        2020-06-02  level 1  ci (dog)

      At most 3 a day: 1 to practise on 2020-06-01, and 3 put off, the last to 2020-06-03.

      """
    expect learner_files() == files
  })
}

test "with nothing new, a dry run says that it saved nothing if it speaks of a limit"
    with scenarios {
  with_returning_learner(() => {
    expect run_update().exit_code == 0
    expect run_update("-n --today 2020-06-01").stdout == nothing_new
    expect run_update("-n {two_a_day}").stdout == dry_run_heading + nothing_new + two_a_day_ending

    expect run_update(two_a_day).exit_code == 0
    files = learner_files()
    expect run_update("-n --today 2020-06-01").stdout
      == dry_run_heading + nothing_new + two_a_day_ending
    expect run_update("-n --per-day off").stdout
      == "{dry_run_heading}{nothing_new}\nThere's no daily limit.\n"
    expect learner_files() == files
  })
}

test "explain gives the plan even if no update has changed anything else" with scenarios {
  with_returning_learner(() => {
    expect run_update("--to 1 {two_a_day}").stdout.starts_with("Nothing is new at revision 1.")
    expect run_command("explain deck.json sian").stdout
      == "No update has changed anything yet.\n{two_a_day_ending}"
  })
}

test "a bad limit or date is a wrong command line" with scenarios {
  with_returning_learner(() => {
    files = learner_files()
    result = run_update(
      each(
        "--per-day 0",
        "--per-day 10001",
        "--per-day -1",
        "--per-day 1.5",
        "--per-day none",
        "--per-day 99999999999999999999",
        "--per-day",
        "--today 2021-02-29",
        "--today 2020-6-1",
      )
    )
    expect result.exit_code == 2 and result.stdout == "" and learner_files() == files
  })
}

test "a plan that would run past the calendar refuses the update" with scenarios {
  with_example(() => {
    files = learner_files()
    expect run_update("--per-day 2 --today 9999-12-30 {each("", "--dry-run")}")
      == refused("at 2 a day, the plan would run past 9999-12-31")
    expect learner_files() == files
    expect run_update("--per-day 2 --today 9999-12-29").stdout
      .ends_with("the last to 9999-12-31.\n")
  })
}

test "--today doesn't change which reviews are in the future" with scenarios {
  with_example(() => {
    expect run_update("--per-day 2 --today 2000-01-01").exit_code == 0
    write_file(log_name, review_at("x", "2999-01-01T12:00:00Z", 3, "ci", "good"))
    expect run_update("--today 2999-01-01").stderr.ends_with("is in the future\n")
  })
}

test "a learner with limits has the plan for the cards of one who never had any" (
  visits: LimitedVisits,
) with scenarios {
  with_new_learners(() => {
    var story = Story { world: played([]) }, revision = 0, per_day: Int? = none
    for visit in visits {
      lines = story.go_on(visit.events)
      for name in [log_name, "huw/reviews.jsonl"] { append(name, lines) }
      revision = max(story.world.revisions.size - visit.stops_short_by, revision)

      (option, limited_to): (Str, Int?) = match visit.choice {
        :one => ("--per-day 1", 1)
        :two => ("--per-day 2", 2)
        :keep => ("", per_day)
        :off => ("--per-day off", none)
      }

      per_day = limited_to
      today = in_march(visit.today)
      said = run_update("--to {revision} --today {today} {option}")
      unlimited = run_command("update deck.json huw --to {revision}")
      expect said.exit_code == 0 and unlimited.exit_code == 0
      if per_day is some(number) {
        limit = Limit { per_day: number, today }
        expect saved_cards("sian").cards
          == model_plan(saved_cards("huw").cards, story.world.studied_on(visit.today), limit)
      } else {
        expect read_file("sian/progress.json") == read_file("huw/progress.json")
      }

      // The same cards are listed, at the same levels, and each with the date that `show` gives it.
      told = date_lines(said.stdout)
      expect told.map(line => line[..12]).is_sorted()
        and told.all(line => date_lines(dates()).has(line))
      expect without_dates(told) == without_dates(date_lines(unlimited.stdout))
    }
  })
}
