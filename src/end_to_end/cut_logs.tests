// Logs in which a study app's crashes have left cut reviews and zeros.
import server/scenarios { CommandResult, write_file }
import ../main {
  append, dates, learner_files, log_name, nothing_new, refused_line, retired_name, run_update,
}
import ../samples { example_log, review }
import ./learners { final_dates, with_example, with_small_deck, with_two_logs }

test "an unfinished line is reported, and counts once the app has finished it" with scenarios {
  with_example(() => {
    line = review("x", 20, 1, "ci", "again")
    write_file(log_name, concat([example_log, line.first_bytes(9)]))
    expect run_update().stderr
      == "carry: {log_name}: line 5: this is unfinished, and wasn't counted: {line.first_bytes(9)}\n"
    expect dates() == final_dates

    write_file(retired_name, concat([example_log, line]))
    expect run_update().stderr == ""
    expect dates().contains("2020-03-20  level 0  ci (dog)")
  })
}

test "an unfinished line is reported before the retired log that has it is replaced"
    with scenarios {
  with_two_logs(() => {
    append(retired_name, [`{"id":"older`])
    append(log_name, [`{"id":"newer`])
    warning = "this is unfinished, and wasn't counted: \{\"id\":"
    expect run_update().stderr
      == "carry: {retired_name}: line 6: {warning}\"older\ncarry: {log_name}: line 2: {warning}\"newer\n"
  })
}

test "a review that's written straight after a cut one counts once" with scenarios {
  cut = `{"id": "p2", "at": "2020-03-0`
  log = review("p1", 1, 1, "ci", "good") + cut + review("p3", 3, 1, "de", "easy")
  with_small_deck(1, log, () => {
    expected = """
      Cymraeg: moved from revision 1 to 2 and applied 2 reviews.

      Reviews
        ci (dog): 1 review, from unlearned to level 1
        de (south), as it was before revision 2: 1 review, from unlearned to level 2

      Revision 2
        Split de (south)
          into de (south): still level 2
          into de (right): a new meaning, so unlearned
        Added dwr (water): unlearned

      New practice dates
        2020-03-02  level 1  ci (dog)
        2020-03-06  level 2  de (south)

      """

    warning = "line 2: this is unfinished, and wasn't counted: {cut}\n"
    expect run_update()
      == CommandResult { stdout: expected, stderr: "carry: {log_name}: {warning}" }
    expect run_update()
      == CommandResult { stdout: nothing_new, stderr: "carry: {retired_name}: {warning}" }
  })
}

test "each line that crashes left gets one warning, and its whole reviews count in order"
    with scenarios {
  no_brace = review("c", 2, 2, "ci", "again").replace("}\n", "")
  repeated = review("d", 4, 2, "dwr", "good")
  lines = [
    review("a", 1, 2, "ci", "again").trim() + review("b", 1, 2, "ci", "easy"),
    no_brace + "\n",
    "\u{0}".repeat(4) + repeated,
    `{"id": "x", "a{"id": ` + review("e", 5, 2, "dwr", "easy"),
    "\{\"i\u{0}\u{0}" + repeated,
  ]
  with_small_deck(2, lines.join(""), () => {
    stdout = """
      Cymraeg: stayed at revision 2 and applied 4 reviews.

      Reviews
        ci (dog): 2 reviews, from unlearned to level 2
        dwr (water): 2 reviews, from unlearned to level 3

      New practice dates
        2020-03-04  level 2  ci (dog)
        2020-03-12  level 3  dwr (water)

      """

    cuts = [no_brace, "(4 zero bytes)", `{"id": "x", "a{"id": `, `{"i ... (2 zero bytes)`]
    var stderr = ""
    for index, cut in cuts {
      stderr.add(
        "carry: {log_name}: line {index + 2}: this is unfinished, and wasn't counted: {cut}\n"
      )
    }

    expect run_update() == CommandResult { stdout, stderr }
  })
}

test "a bad review or other damage after a crash is refused by its line in the file"
    with scenarios {
  (line, reason) = each(
    (`{"id": "x` + review("f", 3, 2, "cath", "good"), `revision 2 has no card "cath"`),
    ("oops " + review("f", 3, 2, "ci", "good"), "must be JSON, but has a syntax error at byte 0"),
  )
  first = `{"id": "x` + review("a", 1, 2, "ci", "again").trim() + review("b", 1, 2, "ci", "easy")
  with_small_deck(2, first + line, () => {
    files = learner_files()
    expect run_update() == refused_line(log_name, 2, reason)
    expect learner_files() == files
  })
}
