// Updates that stop short with `--to`, and the reviews that are kept for later revisions.
import server/scenarios { CommandResult, read_file, run_command, write_file }
import ../main { append, date_lines, dates, log_name, refused, run_update, saved_cards }
import ../model { Event, Pick, expect_same, played }
import ../samples { review }
import ./learners {
  final_dates, laptop_deck, no_third_revision, publish_third_revision, with_example, with_laptop,
  with_new_learners,
}
import ./stories { MarchDay, Story, app_log, in_march }

// What happens while a learner is away, and how they update when they're back.
data Visit {
  events: List<Event>,
  stops_short_by: Pick,
  app_has_old_log_open: Bool,  // So it adds to the retired log.
}

type Visits = List<Visit> where it.size <= 5

// An update with a copy of the deck that has at least the learner's revision.
data OlderVisit { moves_on_by: Pick, deck_ahead_by: Pick, log_comes_back: Bool, today: MarchDay }
type OlderVisits = List<OlderVisit> where 1 <= it.size <= 3

test "taking the revisions one by one ends with the same dates" with scenarios {
  with_example(() => {
    for revision in 1..=3 {
      expect run_update("--to {revision}").exit_code == 0
      expect dates().starts_with("Cymraeg, revision {revision} of 3")
    }

    expect dates() == final_dates
    expect run_update("--to 2") == refused("the progress is at revision 3, and can't go back to 2")
  })
}

test "a --to that's beyond the deck is still refused" with scenarios {
  with_laptop(2, [review("r1", 1, 3, "ci", "good")], () => {
    expect run_update("--to 3") == refused(no_third_revision)
  })
}

test "a review that's kept for its revision is explained when it's applied" with scenarios {
  with_example(() => {
    expect run_update("--to 1").stdout.starts_with(
      "Cymraeg: stayed at revision 1 and applied 3 reviews, keeping 1 for a later revision.\n"
    )
    expect run_update("--to 2").stdout.starts_with(
      "Cymraeg: moved from revision 1 to 2 and applied 1 review.\n\nReviews\n  de (right): 1 review, from level 3 to level 5\n"
    )
  })
}

test "a review that's kept by --to doesn't lock out an older deck" with scenarios {
  with_laptop(2, [review("r1", 1, 2, "ci", "good"), review("r2", 2, 3, "afal", "easy")], () => {
    publish_third_revision()
    expect run_update("--to 2").exit_code == 0

    write_file("deck.json", laptop_deck)
    write_file(log_name, review("r3", 4, 2, "cath", "good"))
    explained = CommandResult {
      stdout: """
        Cymraeg: stayed at revision 2 and applied 1 review, keeping 1 for a later revision.

        Reviews
          cath (cat): 1 review, from level 1 to level 2

        New practice dates
          2020-03-07  level 2  cath (cat)

        """,
    }

    expect run_update() == explained and run_command("explain deck.json sian") == explained
    expect dates() == """
      Cymraeg, revision 2 of 2
        2020-03-05  level 3  de (south)
        2020-03-07  level 2  cath (cat)
        2020-03-08  level 3  ci (dog)
        unlearned            de (right)

      """

    publish_third_revision()
    stdout = """
      Cymraeg: moved from revision 2 to 3 and applied 1 review.

      Reviews
        afal (word): 1 review, from unlearned to level 2

      Revision 3
        Added afal (word): unlearned

      New practice dates
        2020-03-05  level 2  afal (word)

      """

    expect run_update() == CommandResult { stdout }

    // Now the progress itself is beyond the older deck.
    write_file("deck.json", laptop_deck)
    for command in ["update", "show", "explain"] {
      expect run_command("{command} deck.json sian")
        == refused("sian/progress.json: {no_third_revision}")
    }
  })
}

test "a learner who keeps coming back ends like one who comes back once" (visits: Visits)
    with scenarios {
  with_new_learners(() => {
    var story = Story { world: played([]) }, revision = 0
    for visit in visits {
      lines = story.go_on(visit.events)
      append(app_log(visit.app_has_old_log_open), lines)
      revision = max(story.world.revisions.size - visit.stops_short_by, revision)
      before = date_lines(dates())
      said = run_update("--to {revision}")
      expect said.exit_code == 0

      // The learner is told of each date or level that has changed, and of no wrong one.
      told = date_lines(said.stdout)
      after = date_lines(dates())
      expect after.all(line => before.has(line) or told.has(line))
      expect told.all(line => after.has(line))
      if not said.stdout.starts_with("Nothing is new") {
        expect run_command("explain deck.json sian") == said
      }

      standing = saved_cards("sian")
      expect standing.revision == revision
      expect_same(story.world, standing)
    }

    append(log_name, story.deliver())
    append("huw/reviews.jsonl", story.world.log)
    expect run_update().exit_code == 0 and run_command("update deck.json huw").exit_code == 0
    expect_same(story.world, saved_cards("huw"))
    expect run_command("show deck.json huw") == CommandResult { stdout: dates() }
  })
}

test "any copy of the deck that has my revision does what the longest does with --to" (
  events: List<Event>,
  visits: OlderVisits,
  has_limit: Bool,
) with scenarios {
  with_new_learners(() => {
    world = played(events)
    write_file("longest.json", world.deck_json())
    for learner in ["sian", "huw"] {
      write_file("{learner}/reviews.jsonl", world.log.join(""))
      expect run_command("update longest.json {learner} --to 0").exit_code == 0
    }

    var revision = 0
    for visit in visits {
      revision = min(revision + visit.moves_on_by, world.revisions.size)
      latest = min(revision + visit.deck_ahead_by, world.revisions.size)
      write_file("deck.json", world.up_to(latest).deck_json())
      for name in [log_name, "huw/reviews.jsonl"] {
        write_file(name, if visit.log_comes_back { world.log.join("") } else { "" })
      }

      today = in_march(visit.today)
      options = "--to {revision} " + if has_limit { "--per-day 2 --today {today}" } else { "" }
      said = run_update(options)
      expect said
        == CommandResult { stdout: run_command("update longest.json huw {options}").stdout }
      expect read_file("sian/progress.json") == read_file("huw/progress.json")
      expect run_command("explain deck.json sian") == run_command("explain longest.json huw")
      expect dates().cut('\n').1 == run_command("show longest.json huw").stdout.cut('\n').1
    }

    expect run_command("update longest.json sian --per-day off").exit_code == 0
    expect_same(world, saved_cards("sian"))
  })
}
