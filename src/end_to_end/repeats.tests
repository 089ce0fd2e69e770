// Reviews that turn up more than once.
import server/scenarios { CommandResult, read_file, write_file }
import ../main {
  append, learner_files, log_name, nothing_new, passed_over, replace_retired_log, run_update,
}
import ../samples { example_log, review_at }
import ./learners { ci_moves_up, with_example, with_laptop }

test "a log that comes back after it was retired changes nothing" with scenarios {
  with_example(() => {
    expect run_update().exit_code == 0
    files = learner_files()
    write_file(log_name, example_log)
    expect run_update().stdout.starts_with("Nothing is new")
    expect learner_files() == files
  })
}

test "a review that's sent again in another offset is a repeat, and the first gives its day"
    with scenarios {
  phone = review_at("r1", "2020-06-02T00:30:00+01:00", 2, "ci", "good")
  sync = review_at("r1", "2020-06-01T23:30:00Z", 2, "ci", "good")
  (first, second, due) = each((phone, sync, "2020-06-09"), (sync, phone, "2020-06-08"))
  with_laptop(2, [first, second], () => {
    expect run_update() == CommandResult { stdout: ci_moves_up(due) }
    saved = read_file("sian/progress.json")
    expect replace_retired_log().exit_code == 0
    append(log_name, [second])
    expect run_update() == CommandResult { stdout: nothing_new }
    expect read_file("sian/progress.json") == saved
  })
}

test "a review that's passed over may be repeated in another offset too" with scenarios {
  times: [Str] = ["9999-12-31T23:30:00-01:00", "9999-12-31T22:30:00-02:00"]
  with_laptop(2, times.map(at => review_at("r1", at, 2, "ci", "good")), () => {
    expect run_update() == CommandResult {
      stdout: nothing_new,
      stderr: passed_over(log_name, 1, "{times[0]} is in the future")
        + passed_over(log_name, 2, "{times[1]} is in the future"),
    }

    expect replace_retired_log().exit_code == 0
    expect run_update().stderr.ends_with(
      "keeping 1 review from earlier logs. The last, \"r1\", is still passed over: {times[0]} is in the future\n"
    )
  })
}
