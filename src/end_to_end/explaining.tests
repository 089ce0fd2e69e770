// What `update`, `explain` and `show` print.
import server/scenarios { CommandResult, run_command, write_file }
import ../main { append, log_name, refused, run_update }
import ../samples { blank_progress, example_progress, review, review_at }
import ./learners { with_example, with_tidied_deck }

const example_explanation: [u8] = embed "../../example/explanation.txt"

test "show lists the practice dates, soonest first, and then the unlearned cards" with scenarios {
  with_example(() => {
    write_file(
      "sian/progress.json",
      example_progress.replace(`"ci": {"level": 5, "due": "2020-03-20"},`, ""),
    )
    expected = """
      Cymraeg, revision 1 of 3
        2020-02-28  level 1  ffacs (fax)
        2020-03-01  level 2  de (south; right)
        2020-03-02  level 3  llefrith (milk)
        2020-03-12  level 4  ysgol (school)
        2020-04-25  level 6  llaeth (milk)
        unlearned            ci (dog)

      """

    expect run_command("show deck.json sian") == CommandResult { stdout: expected }
  })
}

test "an update explains what changed, and explain repeats that" with scenarios {
  with_example(() => {
    expect run_command("explain deck.json sian").stdout == "No update has changed anything yet.\n"
    expected = CommandResult { stdout: example_explanation.utf8_lossy() }
    expect run_update() == expected
    expect run_update().stdout.starts_with("Nothing is new at revision 3.")
    expect run_command("explain deck.json sian") == expected
  })
}

test "a late review is explained with every card that it reaches" with scenarios {
  with_example(() => {
    expect run_update().exit_code == 0
    write_file(log_name, review("tablet-1", 5, 1, "de", "again"))
    expected = """
      Cymraeg: stayed at revision 3 and applied 1 review.

      Reviews
        de (south; right), as it was before revision 2: 1 review, from level 3 to level 0

      New practice dates
        2020-03-05  level 0  de (south)
        2020-03-11  level 2  de (right-hand side)

      """

    expect run_update() == CommandResult { stdout: expected }
  })
}

test "a merged card is unlearned until a late review of its other source arrives" with scenarios {
  with_tidied_deck(() => {
    write_file("sian/progress.json", blank_progress())
    append(log_name, [
      review_at("r1", "2020-03-01T09:00:00Z", 1, "ci", "easy"),
      review_at("r2", "2020-03-01T09:00:00Z", 1, "llaeth", "good"),
      review_at("r3", "2020-03-02T09:00:00Z", 1, "ffacs", "hard"),
    ])
    first = """
      Cymraeg: moved from revision 0 to 2 and applied 3 reviews.

      Reviews
        ci (dog), as it was before revision 2: 1 review, from unlearned to level 2
        llaeth (milk), as it was before revision 2: 1 review, from unlearned to level 1
        ffacs (fax), as it was before revision 2: 1 review, from unlearned to level 0

      Revision 1
        Added ci (dog): unlearned
        Added cath (cat): unlearned
        Added llaeth (milk): unlearned
        Added llefrith (milk): unlearned
        Added ffacs (fax): unlearned

      Revision 2: tidying up
        Reworded ci (dog) as ci (dog, hound): still level 2
        Merged into llaeth, llefrith (milk): unlearned, the weakest of
          llaeth (milk): level 1
          llefrith (milk): unlearned
        Retired ffacs (fax): it was level 0

      New practice dates
        2020-03-04  level 2  ci (dog, hound)

      """

    expect run_update() == CommandResult { stdout: first }

    write_file(log_name, review_at("r4", "2020-03-03T09:00:00Z", 1, "llefrith", "easy"))
    second = """
      Cymraeg: stayed at revision 2 and applied 1 review.

      Reviews
        llefrith (milk), as it was before revision 2: 1 review, from unlearned to level 2

      New practice dates
        2020-03-02  level 1  llaeth, llefrith (milk)

      """

    expect run_update() == CommandResult { stdout: second }
    expect run_update("--to 1") == refused("the progress is at revision 2, and can't go back to 1")
    expect run_command("explain deck.json sian") == CommandResult { stdout: second }
  })
}
