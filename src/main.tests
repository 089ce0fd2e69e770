// These tests run the real main on a simulated machine.
import server/scenarios { CommandResult, run_command, write_file }
import ./samples { deck_json, example_deck, example_progress, retire }

fn with_example(scene: fn()) {
  files: [(Str, [u8])] = [("deck.json", example_deck), ("sian/progress.json", example_progress)]
  scenarios.run(main, autostart: false, files: files, scene)
}

fn refused(reason: Str) -> CommandResult {
  CommandResult { exit_code: 1, stderr: "carry: {reason}\n" }
}

test "check says where a deck stands, or what's wrong with it" with scenarios {
  with_example(() => {
    expect run_command("check deck.json")
      == CommandResult { stdout: "Cymraeg is at revision 3, with 7 cards.\n" }

    write_file("deck.json", deck_json([retire("ci")]))
    expect run_command("check deck.json")
      == refused(`deck.json: revision 1, change 1: there's no card "ci" by then`)
    expect run_command("check gone.json")
      == CommandResult { exit_code: 3, stderr: "carry: gone.json: no such file or folder\n" }
    expect run_command("check").exit_code == 2
  })
}

test "show lists the practice dates, soonest first, and then the unlearned cards" with scenarios {
  with_example(() => {
    write_file(
      "sian/progress.json",
      example_progress.replace(`"ci": {"level": 5, "due": "2020-03-20"},`, ""),
    )
    expected = """
      Cymraeg, revision 1 of 3
        2020-02-28  level 1  ffacs (fax)
        2020-03-01  level 2  de (south; right)
        2020-03-02  level 3  llefrith (milk)
        2020-03-12  level 4  ysgol (school)
        2020-04-25  level 6  llaeth (milk)
        unlearned            ci (dog)

      """

    expect run_command("show deck.json sian") == CommandResult { stdout: expected }
  })
}
