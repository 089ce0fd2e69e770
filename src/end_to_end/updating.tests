// An ordinary update: the folder that it's given, the files that it changes, and a dry run.
import server/scenarios { CommandResult, read_file, run_command, write_file }
import ../main { dates, dry_run_heading, learner_files, log_name, retired_name, run_update }
import ../samples { example_log, example_progress, review }
import ./learners { ci_moves_up, final_dates, with_example, with_laptop }

// What can be added to a folder's path without leading anywhere else.
table Detour | written: Str {
  slash      | "/"
  dot        | "/."
  out_and_in | "/../sian"
}

type Detours = List<Detour> where it.size <= 3

test "an update replaces the progress and retires the log" with scenarios {
  with_example(() => {
    expect run_update().exit_code == 0
    expect dates() == final_dates
    expect read_file(log_name) is none and read_file(retired_name) == example_log.utf8_lossy()
  })
}

test "a dry run says what the update will, and changes no file" with scenarios {
  with_example(() => {
    files = learner_files()
    stop = each("", "--to 2")
    preview = run_update("--dry-run {stop}").stdout
    expect learner_files() == files
    expect preview == dry_run_heading + run_update(stop).stdout
  })
}

test "of two reviews at one instant, the one in the retired log came first" with scenarios {
  with_example(() => {
    expect run_update().exit_code == 0
    write_file(retired_name, review("z", 20, 3, "ci", "again"))
    write_file(log_name, review("a", 20, 3, "ci", "good"))
    expect run_update().exit_code == 0
    expect dates().contains("2020-03-21  level 1  ci (dog)")
  })
}

test "a learner's folder may be written with /. at its end" with scenarios {
  with_laptop(2, [review("r1", 1, 2, "ci", "good")], () => {
    expect run_command("update deck.json sian/.")
      == CommandResult { stdout: ci_moves_up("2020-03-08") }
  })
}

test "every command does the same, however the learner's folder is spelled" (detours: Detours)
    with scenarios {
  with_example(() => {
    write_file("huw/progress.json", example_progress)
    write_file("huw/reviews.jsonl", example_log)
    folder = each("sian", "./sian") + detours.map(detour => detour.written).join("")
    for command in ["update --dry-run", "update", "explain", "show"] {
      expect run_command("{command} deck.json {folder}") == run_command("{command} deck.json huw")
    }

    expect learner_files() == [read_file("huw/progress.json"), none, example_log.utf8_lossy()]
  })
}
