// Mending the time of a review that was passed over.
import json
import tasks
import time
import server/scenarios { CommandResult, read_file, run_command, write_file }
import ../main {
  id_is_taken, learner_files, log_name, nothing_new, passed_over, refused_line, retired_name,
  run_update, saved_cards,
}
import ../model { Event, Model, Pick, expect_same, played }
import ../samples { review, review_at }
import ./learners {
  laptop_deck, log_with_time, no_third_revision, publish_third_revision, right_time, with_laptop,
  with_new_learners, with_tidied_deck, with_wrong_time_saved, wrong_time,
}

// Which reviews had a wrong clock, and how the learner goes about putting them right.
data Mending {
  wrong: List<Pick>,          // Counted back from the latest review.
  gets_it_wrong_first: Bool,  // So the first new time is ahead too.
  old_time_has_come: Bool,
  lines_are_gone: Bool,  // From both logs, so they're written afresh in the log.
}

// The log, with this time on each line of the reviews that had a wrong clock.
fn Mending.log_at(self, world: Model, at: Moment) -> Text {
  world.log
    .map(line => {
      fields = json.parse(line)
      is_wrong = @wrong.any(pick => fields.at("id").text() == "r{world.studies.size - 1 - pick}")
      if is_wrong { line.replace(fields.at("at").text(), "{at}") } else { line }
    })
    .join("")
}

fn Mending.update_with(self, log: Str) -> CommandResult {
  write_file(retired_name, if @lines_are_gone { "" } else { log })
  if @lines_are_gone { write_file(log_name, log) }
  run_update()
}

test "a review that was passed over counts once its time is mended, and then can't be altered"
    with scenarios {
  with_wrong_time_saved(() => {
    write_file(retired_name, log_with_time(right_time).join(""))
    stdout = """
      Cymraeg: stayed at revision 2 and applied 1 review.

      Reviews
        cath (cat): 1 review, from level 2 to level 4

      New practice dates
        2020-03-18  level 4  cath (cat)

      """

    expect run_update() == CommandResult { stdout }
    expect run_command("explain deck.json sian") == CommandResult { stdout }
    write_file(retired_name, log_with_time(each("2020-03-02T09:00:00Z", wrong_time)).join(""))
    expect run_update() == refused_line(retired_name, 2, id_is_taken("r2"))
  })
}

test "two lines that disagree are refused, whichever log has them" with scenarios {
  with_wrong_time_saved(() => {
    (older, newer, blamed) = each(
      (wrong_time, right_time, log_name),
      (right_time, wrong_time, retired_name),
      (right_time, "2020-03-02T09:00:00Z", log_name),
      ("2999-01-01T10:00:00+01:00", right_time, log_name),
    )

    write_file(retired_name, log_with_time(older).join(""))
    write_file(log_name, log_with_time(newer).join(""))
    files = learner_files()
    expect run_update() == refused_line(blamed, 2, id_is_taken("r2")) and learner_files() == files
  })
}

test "only a review's time can be mended" with scenarios {
  with_wrong_time_saved(() => {
    (revision, card, grade) = each((1, "cath", "easy"), (2, "ci", "easy"), (2, "cath", "good"))
    write_file(retired_name, review_at("r2", each(right_time, wrong_time), revision, card, grade))
    expect run_update() == refused_line(retired_name, 1, id_is_taken("r2"))
  })
}

test "a mended time may come in two offsets, and the first gives its day" with scenarios {
  with_wrong_time_saved(() => {
    write_file(retired_name, review_at("r2", "2020-06-02T00:30:00+01:00", 2, "cath", "easy"))
    write_file(log_name, review_at("r2", "2020-06-01T23:30:00Z", 2, "cath", "easy"))
    expect run_update().stdout.ends_with("2020-06-16  level 4  cath (cat)\n")
  })
}

test "a review of a later revision can be mended while it's passed over, and not once it's kept"
    with scenarios {
  with_laptop(2, [review_at("r2", wrong_time, 3, "afal", "easy")], () => {
    expect run_update().exit_code == 0
    write_file(retired_name, review("r2", 1, 3, "afal", "easy"))
    expect run_update() == CommandResult {
      stdout: nothing_new,
      stderr: passed_over(retired_name, 1, no_third_revision),
    }

    publish_third_revision()
    expect run_update("--to 2").stdout.contains("keeping 1 for a later revision")
    if each(true, false) { write_file("deck.json", laptop_deck) }
    write_file(retired_name, review("r2", 2, 3, "afal", "easy"))
    expect run_update("--to 2") == refused_line(retired_name, 1, id_is_taken("r2"))

    write_file(retired_name, "")
    publish_third_revision()
    expect run_update().stdout.ends_with("2020-03-04  level 2  afal (word)\n")
  })
}

test "a time that could count by now can still be mended to one that's ahead" with scenarios {
  progress = """
    \{"deck": "Cymraeg", "revision": 1, "cards": \{}, "history": \{
      "start": \{"revision": 1, "cards": \{}},
      "before_last_update": \{"revision": 1, "reviews": 0},
      "passed_over": ["r1"],
      "reviews": [{review_at("r1", "2020-03-01T09:00:00Z", 2, "ci", "good")}]}}
    """
  with_tidied_deck(() => {
    write_file("sian/progress.json", progress)
    write_file(log_name, review_at("r1", wrong_time, 2, "ci", "good"))
    expect run_update("--to 1") == CommandResult {
      stdout: nothing_new.replace("revision 2", "revision 1"),
      stderr: passed_over(log_name, 1, "{wrong_time} is in the future"),
    }
  })
}

test "an old line that comes back while its review is passed over is another mend" with scenarios {
  with_wrong_time_saved(() => {
    write_file(retired_name, log_with_time("2998-01-01T09:00:00Z").join(""))
    expect run_update().exit_code == 0

    // As with any mend, no line may still have the time that's saved.
    write_file(log_name, log_with_time(wrong_time).join(""))
    expect run_update() == refused_line(log_name, 2, id_is_taken("r2"))

    write_file(retired_name, "")
    expect run_update().stderr == passed_over(log_name, 2, "{wrong_time} is in the future")
    expect (read_file("sian/progress.json") else "").contains(wrong_time)
  })
}

test "a learner who mends their times ends like one whose clock was always right" (
  events: List<Event>,
  mending: Mending,
) with scenarios {
  with_new_learners(() => {
    world = played(events)
    write_file("deck.json", world.deck_json())
    write_file(log_name, mending.log_at(world, Clock.now() + 30h))
    expect run_update().exit_code == 0
    if mending.gets_it_wrong_first {
      at = Clock.now() + 29h
      said = mending.update_with(mending.log_at(world, at))
      expect said.stdout.starts_with("Nothing is new")
      expect said.stderr.lines().all(line => line.contains("passed over: {time.Timestamp.of(at)} "))
    }

    if mending.old_time_has_come { expect tasks.sleep(7h) == :woke }
    said = mending.update_with(world.log.join(""))
    expect said.exit_code == 0 and said.stderr == ""
    expect_same(world, saved_cards("sian"))

    write_file(log_name, world.log.join(""))
    expect run_update().stdout.starts_with("Nothing is new")
    expect_same(world, saved_cards("sian"))
  })
}
