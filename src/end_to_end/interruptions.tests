// Updates that are killed, lose power, meet a failing disk or race with another program.
import sim
import server/scenarios { check_all_or_nothing, check_concurrent, read_file, write_file }
import ../main { append, dates, log_name, retired_name, run_update, two_a_day }
import ../samples { review }
import ./learners {
  laptop_deck, log_with_time, publish_third_revision, right_time, with_example, with_laptop,
  with_two_logs, with_wrong_time_saved,
}

const state_commands: List<Text> = ["show deck.json sian", "explain deck.json sian"]

table Concurrent      | arguments: Str {
  update              | "update deck.json sian"
  update_reviews_only | "update deck.json sian --to 2"
  dry_run             | "update deck.json sian --dry-run"
  set_limit           | "update deck.json sian --per-day 1 --today 2020-06-01"
  plan_afresh         | "update deck.json sian --today 2020-06-05"
  show                | "show deck.json sian"
}

const max_file_operations = 80

test "whatever fails in a first update, it happens completely or not at all" with scenarios {
  with_example(() => check_all_or_nothing("update deck.json sian", reads: state_commands))
}

test "whatever fails in a later update, it happens completely or not at all" with scenarios {
  with_two_logs(() => check_all_or_nothing("update deck.json sian", reads: state_commands))
}

test "whatever fails, a limit and its plan are saved with the update or not at all" with scenarios {
  set_time_limit(120s)
  with_two_logs(() => {
    expect run_update("--to 2 {two_a_day}").exit_code == 0
    write_file(log_name, review("newer", 11, 2, "ci", "again"))
    options = each("--per-day 1 --today 2020-06-05", "--per-day off")
    check_all_or_nothing("update deck.json sian {options}", reads: state_commands)
  })
}

test "whatever fails, a review that's passed over is saved, and later counts" with scenarios {
  set_time_limit(120s)
  with_laptop(2, [review("r1", 7, 3, "afal", "easy")], () => {
    expect run_update().exit_code == 0
    append(log_name, [review("r2", 8, 3, "afal", "good"), review("r3", 8, 2, "ci", "good")])
    write_file("older.json", laptop_deck)
    publish_third_revision()
    check_all_or_nothing("update {each("older.json", "deck.json")} sian", reads: [
      "show deck.json sian",
      "update deck.json sian --dry-run --to 3",
    ])
  })
}

test "whatever fails, a mended review counts once" with scenarios {
  set_time_limit(120s)
  with_wrong_time_saved(() => {
    write_file(retired_name, "")
    write_file(log_name, review("r4", 9, 2, "ci", "good"))
    append(each(retired_name, log_name), log_with_time(right_time))
    check_all_or_nothing("update deck.json sian", reads: state_commands)
  })
}

test "two commands at once act as if one ran after the other" (
  first: Concurrent,
  second: Concurrent,
) with scenarios {
  with_two_logs(() => check_concurrent(first.arguments, second.arguments, reads: state_commands))
}

test "a review that an app adds at any point of an update counts once" with scenarios {
  with_two_logs(() => {
    operation = each(1..=max_file_operations)
    (first, added) = sim.pause_at_file_operation(
      operation,
      1m,
      () => run_update(),
      _ => write_file(log_name, concat([
        read_file(log_name) else "",
        review("racing", 20, 3, "ci", "good"),
      ])),
    )

    if operation == max_file_operations { expect added is none }  // So no operation was left out.
    if added is none { return }
    expect first.exit_code == 0 and run_update().exit_code == 0
    expect dates().contains("2020-05-19  level 6  ci (dog)")
    expect dates().contains("2020-04-08  level 5  ysgol (school)")
    expect dates().contains("2020-03-11  level 1  ysgol (ladder)")
  })
}
