// Updates that can't go ahead with the files as they are.
import server/scenarios { CommandResult, main_host, read_file, run_command, write_file }
import ../main {
  dates, id_is_taken, learner_files, log_name, refused, refused_line, retired_name, run_update,
}
import ../samples { blank_progress, example_log, example_progress, review, review_at }
import ./learners { final_dates, with_example, with_tidied_deck, with_two_logs }

const no_history = "{retired_name}: the progress has no history, so it may have counted these reviews already. Remove this file, or to count them, move its lines to {log_name}"

test "a refused update changes no file" with scenarios {
  with_example(() => {
    (line, reason) = each(
      (review("x", 9, 2, "de", "good"), `revision 2 has no card "de"`),
      (review("phone-1", 9, 1, "ci", "good"), id_is_taken("phone-1")),
      // Being ahead excuses none of these.
      (review("x", 9, 2, "de", "good").replace("2020", "2999"), `revision 2 has no card "de"`),
      (review("phone-1", 9, 4, "ci", "good"), id_is_taken("phone-1")),
      (review("x", 9, 4, "ci", "good").replace("grade", "mark"), "grade: is needed"),
      (review("x", 9, 1, "ci", "good").replace("grade", "mark"), "grade: is needed"),
    )

    write_file(log_name, concat([example_log, line]))
    files = learner_files()
    expect run_update() == refused_line(log_name, 5, reason)
    expect learner_files() == files
  })
}

test "an update that's refused for its progress or its retired log changes no file" with scenarios {
  with_two_logs(() => {
    (name, right, wrong, reason) = each(
      ("sian/progress.json", "Cymraeg", "Gaeilge", `it's for the deck "Gaeilge", not "Cymraeg"`),
      (retired_name, `"grade":"good"}`, `"mark":"good"}`, "line 5: grade: is needed"),
      (retired_name, `"card":"ysgol"`, `"card":"dwr"`, `line 5: revision 1 has no card "dwr"`),
    )

    write_file(name, (read_file(name) else "").replace(right, wrong))
    files = learner_files()
    expect run_update() == refused("{name}: {reason}")
    expect learner_files() == files
  })
}

test "missing progress isn't taken for a new learner's" with scenarios {
  with_example(() => {
    write_file("huw/reviews.jsonl", example_log)
    expect run_command("update deck.json huw") == CommandResult {
      exit_code: 3,
      stderr: "carry: huw/progress.json: no such file or folder\n",
    }

    write_file("huw/progress.json", blank_progress())
    expect run_command("update deck.json huw").exit_code == 0
    expect run_command("show deck.json huw").stdout.contains("2020-03-02  level 1  de (south)")
  })
}

test "a log isn't retired while the progress is missing" with scenarios {
  with_tidied_deck(() => {
    write_file(log_name, review_at("r1", "2020-03-01T09:00:00Z", 1, "cath", "good"))
    files = learner_files()
    stderr = "carry: sian/progress.json: no such file or folder\n"
    expect run_update() == CommandResult { exit_code: 3, stderr } and learner_files() == files
  })
}

test "progress with no history doesn't move on while the retired log has reviews" with scenarios {
  with_tidied_deck(() => {
    write_file(
      "sian/progress.json",
      `{"deck": "Cymraeg", "revision": 1, "cards": {"cath": {"level": 1, "due": "2020-03-02"}}}`,
    )
    write_file(retired_name, review_at("r1", "2020-03-01T09:00:00Z", 1, "cath", "good"))
    expect run_update() == refused(no_history)
  })
}

test "progress that has lost its history doesn't count the retired log again" with scenarios {
  with_example(() => {
    write_file(log_name, review("r", 20, 3, "ci", "good"))
    expect run_update().exit_code == 0
    write_file(
      "sian/progress.json",
      `{"deck": "Cymraeg", "revision": 3, "cards": {"ci": {"level": 6, "due": "2020-05-19"}}}`,
    )
    files = learner_files()
    expect run_update() == refused(no_history)
    expect learner_files() == files

    main_host().edit_disk(disk => { _ = disk.files.swap_remove(retired_name) })
    expect run_update().exit_code == 0
    expect dates().contains("2020-05-19  level 6  ci (dog)")
  })
}

test "progress that's put back as it first was can be given the retired reviews" with scenarios {
  with_example(() => {
    expect run_update().exit_code == 0
    write_file("sian/progress.json", example_progress)
    expect run_update().exit_code == 1

    write_file(retired_name, "")
    write_file(log_name, example_log)
    expect run_update().exit_code == 0
    expect dates() == final_dates
  })
}
