// These tests run the real main on a simulated machine.
import server/scenarios { CommandResult, run_command, write_file }
import ./samples { deck_json, example_deck, retire }

fn with_example(scene: fn()) {
  scenarios.run(main, autostart: false, files: [("deck.json", example_deck)], scene)
}

fn refused(reason: Str) -> CommandResult {
  CommandResult { exit_code: 1, stderr: "carry: {reason}\n" }
}

test "check says where a deck stands, or what's wrong with it" with scenarios {
  with_example(() => {
    expect run_command("check deck.json")
      == CommandResult { stdout: "Cymraeg is at revision 3, with 7 cards.\n" }

    write_file("deck.json", deck_json([retire("ci")]))
    expect run_command("check deck.json")
      == refused(`deck.json: revision 1, change 1: there's no card "ci" by then`)
    expect run_command("check gone.json")
      == CommandResult { exit_code: 3, stderr: "carry: gone.json: no such file or folder\n" }
    expect run_command("check").exit_code == 2
  })
}
