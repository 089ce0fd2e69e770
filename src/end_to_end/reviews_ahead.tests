// Reviews that are passed over, since they're ahead of the deck or the clock.
import json
import tasks
import time { Date, Offset }
import server/scenarios { CommandResult, read_file, run_command, write_file }
import ../main {
  append, dates, dry_run_heading, id_is_taken, learner_files, log_name, nothing_new, passed_over,
  refused_line, replace_retired_log, retired_name, run_update, saved_cards, two_a_day,
}
import ../model { Event, Pick, expect_same, played }
import ../samples { review, review_at }
import ./learners {
  ci_moves_up, no_third_revision, publish_third_revision, with_example, with_laptop,
  with_new_learners,
}
import ./stories { MarchDay, Story, app_log, in_march }

// A time that's far ahead, and often at an end of its year, where an offset takes it into another.
data FarTime {
  year: FarYear,
  day: DayOfYear,
  second: SecondOfDay,
  has_fraction: Bool,
  offset: Offset,
}

type FarYear = Int where 2500 <= it <= 9999
type DayOfYear = Int where 0 <= it < 365
type SecondOfDay = Int where 0 <= it < 86_400

fn FarTime.written(self) -> Text {
  date = Date { year: @year, month: 1, day: 1 }.plus_days(@day) else panic("not in that year")
  clock = [@second / 3600, @second / 60 % 60, @second % 60].map(part => part.zero_pad(2)).join(":")
  size = [@offset.abs() / 60, @offset.abs() % 60].map(part => part.zero_pad(2)).join(":")
  zone_text = if @offset == 0 { "Z" } else if @offset > 0 { "+{size}" } else { "-{size}" }
  "{date}T{clock}{if @has_fraction { ".999999999" } else { "" }}{zone_text}"
}

// The review is warned of and saved, and the rest of the update is as it would be without it.
fn expect_passed_over(at: Str) {
  with_laptop(2, [review_at("far", at, 2, "ci", "again"), review("r1", 1, 2, "ci", "good")], () => {
    reason = "{at} is in the future"
    expect run_update() == CommandResult {
      stdout: ci_moves_up("2020-03-08"),
      stderr: passed_over(log_name, 1, reason),
    }

    expect replace_retired_log()
      == CommandResult { stdout: nothing_new, stderr: passed_over(retired_name, 1, reason) }
    expect run_update().stderr.ends_with("is still passed over: {reason}\n")
  })
}

// A visit to a laptop whose copy of the deck may be behind the phone's.
data LaggingVisit {
  events: List<Event>,
  deck_behind_by: Pick,
  has_wrong_clock: Bool,
  app_has_old_log_open: Bool,
  today: MarchDay,
}

type LaggingVisits = List<LaggingVisit> where it.size <= 4

// The warning for each line of a log that's ahead of a deck with this many revisions.
fn warnings_for(log: Str, latest: Int) -> Text {
  var warnings = ""
  for index, line in (read_file(log) else "").lines() {
    revision = json.parse(line).at("revision").int()
    if revision > latest {
      reason = "this copy of the deck ends at revision {latest}, before revision {revision}"
      warnings.add(passed_over(log, index + 1, reason))
    } else if line.contains("2999") {
      warnings.add(passed_over(log, index + 1, "2999-01-01T09:00:00Z is in the future"))
    }
  }

  warnings
}

test "an update goes on without a review that's in the future" with scenarios {
  log = [
    review("r1", 1, 1, "ci", "good"),
    review_at("r2", "2999-01-01T09:00:00Z", 1, "cath", "easy"),
    review("r3", 5, 1, "de", "good"),
  ]
  with_laptop(1, log, () => {
    stdout = """
      Cymraeg: moved from revision 1 to 2 and applied 2 reviews.

      Reviews
        ci (dog): 1 review, from level 2 to level 3
        de (south; right), as it was before revision 2: 1 review, from level 3 to level 4

      Revision 2
        Split de (south; right)
          into de (south): still level 4
          into de (right): still level 4

      New practice dates
        2020-03-08  level 3  ci (dog)
        2020-03-19  level 4  de (south)
        2020-03-19  level 4  de (right)

      """

    stderr = passed_over(log_name, 2, "2999-01-01T09:00:00Z is in the future")
    expect run_update() == CommandResult { stdout, stderr }
    expect dates() == """
      Cymraeg, revision 2 of 2
        2020-03-02  level 1  cath (cat)
        2020-03-08  level 3  ci (dog)
        2020-03-19  level 4  de (south)
        2020-03-19  level 4  de (right)

      """
  })
}

test "a review may be up to a day ahead of this machine's clock" with scenarios {
  with_example(() => {
    (ahead, counts) = each((24h - 1m, true), (24h, true), (24h + 1m, false))
    write_file(log_name, review_at("x", "{Clock.now() + ahead}", 1, "ci", "good"))
    said = run_update()
    expect said.exit_code == 0 and said.stderr.is_empty() == counts
    expect dates().contains("level 6  ci (dog)") == counts
  })
}

test "a review that's ahead in both ways gets one warning, and is nothing new" with scenarios {
  with_laptop(2, [review_at("r1", "2999-01-01T09:00:00Z", 3, "afal", "good")], () => {
    for log in [log_name, retired_name] {
      expect run_update()
        == CommandResult { stdout: nothing_new, stderr: passed_over(log, 1, no_third_revision) }
      expect run_command("explain deck.json sian").stdout == "No update has changed anything yet.\n"
    }
  })
}

test "a dry run warns of a review that's ahead, and doesn't say that it's kept" with scenarios {
  log = [
    review("r1", 2, 1, "cath", "good"),
    review("r2", 6, 2, "de-right", "easy"),
    review("r3", 7, 3, "ci", "again"),
  ]
  with_laptop(1, log, () => {
    files = learner_files()
    stdout = dry_run_heading + """
      Cymraeg: stayed at revision 1 and applied 1 review, keeping 1 for a later revision.

      Reviews
        cath (cat): 1 review, from level 1 to level 2

      New practice dates
        2020-03-05  level 2  cath (cat)

      """

    expect run_update("--to 1 --dry-run")
      == CommandResult { stdout, stderr: passed_over(log_name, 3, no_third_revision) }
    expect learner_files() == files
  })
}

test "a review that's ahead takes none of today's places" with scenarios {
  log = [
    review_at("r1", "2020-06-01T09:00:00Z", 3, "de-south", "again"),
    review_at("r2", "2020-06-01T09:01:00Z", 2, "ci", "good"),
  ]
  with_laptop(2, log, () => {
    stdout = """
      Cymraeg: stayed at revision 2 and applied 1 review.

      Reviews
        ci (dog): 1 review, from level 2 to level 3

      New practice dates
        2020-06-08  level 3  ci (dog)

      At most 2 a day: 1 to practise on 2020-06-01, and 1 put off, the last to 2020-06-02.

      """

    expect run_update(two_a_day)
      == CommandResult { stdout, stderr: passed_over(log_name, 1, no_third_revision) }
    expect run_command("explain deck.json sian") == CommandResult { stdout }
  })
}

test "a review in the year 9999 is passed over" with scenarios {
  log = [
    review_at("r1", "2020-03-01T09:00:00Z", 2, "ci", "good"),
    review_at("r2", "9999-01-01T09:00:00Z", 2, "cath", "easy"),
    review_at("r3", "9999-12-31T23:59:59Z", 2, "de-south", "good"),
  ]
  with_laptop(2, log, () => {
    expect run_update() == CommandResult {
      stdout: ci_moves_up("2020-03-08"),
      stderr: passed_over(log_name, 2, "9999-01-01T09:00:00Z is in the future")
        + passed_over(log_name, 3, "9999-12-31T23:59:59Z is in the future"),
    }
  })
}

test "no time is too late to be passed over" (time: FarTime) with scenarios {
  expect_passed_over(time.written())
}

test "nor is either end of the calendar's last year, in any offset" (offset: Offset)
    with scenarios {
  (day, second) = each((0, 0), (364, 0), (364, 86_399))
  expect_passed_over(
    FarTime { year: 9999, day, second, has_fraction: second > 0, offset }.written()
  )
}

test "no revision is too late to be passed over" (drawn: Int) with scenarios {
  revision = each(max(drawn, 3), Int.max_value())
  with_laptop(
    2,
    [review("far", 1, revision, "ci", "again"), review("r1", 1, 2, "ci", "good")],
    () => {
      reason = "this copy of the deck ends at revision 2, before revision {revision}"
      expect run_update() == CommandResult {
        stdout: ci_moves_up("2020-03-08"),
        stderr: passed_over(log_name, 1, reason),
      }

      expect run_update()
        == CommandResult { stdout: nothing_new, stderr: passed_over(retired_name, 1, reason) }
    },
  )
}

test "reviews that were passed over outlive their log, and count once the deck has caught up"
    with scenarios {
  log = [review("r1", 7, 3, "afal", "easy"), review("r2", 8, 3, "afal", "good")]
  with_laptop(2, log, () => {
    expect run_update().exit_code == 0
    expect replace_retired_log().stderr
      == passed_over(retired_name, 1, no_third_revision)
        + passed_over(retired_name, 2, no_third_revision)
    expect read_file(retired_name) == ""
    expect run_update() == CommandResult {
      stdout: nothing_new,
      stderr: "carry: sian/progress.json: keeping 2 reviews from earlier logs. The last, \"r2\", is still passed over: {no_third_revision}\n",
    }

    publish_third_revision()
    stdout = """
      Cymraeg: moved from revision 2 to 3 and applied 2 reviews.

      Reviews
        afal (word): 2 reviews, from unlearned to level 3

      Revision 3
        Added afal (word): unlearned

      New practice dates
        2020-03-15  level 3  afal (word)

      """

    expect run_update() == CommandResult { stdout }
    append(log_name, log)
    expect run_update().stdout.starts_with("Nothing is new")
    expect run_command("explain deck.json sian") == CommandResult { stdout }
  })
}

test "a review that was in the future counts once the clock has caught up" with scenarios {
  with_laptop(2, [], () => {
    write_file(log_name, review_at("r1", "{Clock.now() + 30h}", 2, "ci", "good"))
    expect run_update().stdout == nothing_new and replace_retired_log().stdout == nothing_new
    expect tasks.sleep(7h) == :woke
    said = run_update()
    expect said.stdout.contains("ci (dog): 1 review, from level 2 to level 3") and said.stderr == ""
    expect run_update() == CommandResult { stdout: nothing_new }
  })
}

test "a review that was passed over still comes first in a tie" with scenarios {
  with_laptop(2, [review("r1", 7, 3, "ci", "again"), review("r2", 7, 2, "ci", "good")], () => {
    if each(true, false) { expect run_update().exit_code == 0 }
    publish_third_revision()
    expect run_update().exit_code == 0
    expect dates().contains("2020-03-08  level 1  ci (dog)")
  })
}

test "a different review can't have the id of one that was passed over" with scenarios {
  with_laptop(2, [review("r1", 7, 3, "ci", "again")], () => {
    expect run_update().exit_code == 0 and replace_retired_log().exit_code == 0
    write_file(log_name, review("r1", 8, each(2, 3), "ci", "good"))
    expect run_update() == refused_line(log_name, 1, id_is_taken("r1"))
  })
}

test "a review whose revision turns out to lack its card refuses updates until its line is removed"
    with scenarios {
  with_laptop(2, [review("r1", 7, 3, "oren", "good")], () => {
    expect run_update().exit_code == 0
    publish_third_revision()
    files = learner_files()
    reason = `revision 3 has no card "oren"`
    expect run_update() == refused_line(retired_name, 1, reason)
    expect learner_files() == files and dates().starts_with("Cymraeg, revision 2 of 3")

    write_file(retired_name, "")
    said = run_update()
    expect said.stdout.starts_with("Cymraeg: moved from revision 2 to 3 and applied 0 reviews.")
    expect said.stderr.ends_with("is still passed over: {reason}\n")
  })
}

test "reviews that are ahead change nothing until they count as if they never had been" (
  visits: LaggingVisits,
  has_limit: Bool,
) with scenarios {
  with_new_learners(() => {
    var story = Story { world: played([]) }, latest = 1
    for number, visit in visits {
      var lines = story.go_on(visit.events)
      latest = max(story.world.revisions.size - visit.deck_behind_by, latest)
      known = story.world.up_to(latest)
      write_file("deck.json", known.deck_json())
      if visit.has_wrong_clock {
        lines.insert(0, review_at("wrong{number}", "2999-01-01T09:00:00Z", 1, "a", "again"))
      }

      append(app_log(visit.app_has_old_log_open), lines)
      warnings = warnings_for(retired_name, latest) + warnings_for(log_name, latest)
      today = in_march(visit.today)
      options = if has_limit { "--per-day 1 --today {today}" } else { "" }
      said = run_update(options)
      expect said.exit_code == 0 and said.stderr.starts_with(warnings)
      expect said.stderr[warnings.size..].lines().all(line => line.contains("from earlier logs"))

      // Huw's logs never have a review that's ahead, so he gets it too late to come first in a tie.
      write_file("huw/reviews.jsonl", known.log.join(""))
      without = run_command("update deck.json huw {options}")
      expect said.stdout.lines()[0] == without.stdout.lines()[0] and without.stderr == ""
      if known.has_no_ties() { expect said.stdout == without.stdout }

      expect run_update("--per-day off").exit_code == 0
      expect_same(known, saved_cards("sian"))
    }

    append(log_name, story.deliver())
    expect run_update().exit_code == 0
    expect_same(story.world, saved_cards("sian"))
  })
}
