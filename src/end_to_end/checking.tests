// Checking a deck, by itself and against the published one.
import server/scenarios { CommandResult, run_command, write_file }
import ../main { refused }
import ../samples { deck_json, retire }
import ./learners { small_deck, with_example, with_tidied_deck }

fn check_against(draft: Str, published: Str) -> CommandResult {
  write_file("new.json", draft)
  write_file("published.json", published)
  run_command("check new.json --against published.json")
}

test "check says where a deck stands, or what's wrong with it" with scenarios {
  with_example(() => {
    expect run_command("check deck.json")
      == CommandResult { stdout: "Cymraeg is at revision 3, with 7 cards.\n" }

    write_file("deck.json", deck_json([retire("ci")]))
    expect run_command("check deck.json")
      == refused(`deck.json: revision 1, change 1: there's no card "ci" by then`)
    expect run_command("check gone.json")
      == CommandResult { exit_code: 3, stderr: "carry: gone.json: no such file or folder\n" }
    expect run_command("check").exit_code == 2
  })
}

test "check doesn't count the cards that were merged away or retired" with scenarios {
  with_tidied_deck(() => {
    expect run_command("check deck.json")
      == CommandResult { stdout: "Cymraeg is at revision 2, with 3 cards.\n" }
  })
}

test "check --against catches an id that's given another meaning" with scenarios {
  with_example(() => {
    tower = `{"type": "add", "card": "dwr", "welsh": "twr", "english": "tower"}`
    edited = small_deck.replace(`"water"}`, "\"water\"}, {retire("dwr")}, {tower}")
    expect check_against(edited, small_deck)
      == refused("revision 2 was published, so only its wording may be edited")
    expect run_command("check new.json").exit_code == 0
  })
}

test "check --against allows mended wording and new revisions, but no lost one" with scenarios {
  with_example(() => {
    third = "\{\"revision\": 3, \"changes\": [{samples.add("cath")}]}"
    newer = small_deck
      .replace(`"right"`, `"right-hand side"`)
      .replace(`"welsh": "dwr"`, `"welsh": "dŵr"`)
      .replace(`"water"}]}`, `"water"}], "note": "one meaning to a card"}, ` + third)
    expect check_against(newer, small_deck)
      == CommandResult { stdout: "Cymraeg is at revision 3, with 5 cards.\n" }
    expect check_against(small_deck, newer) == refused("revision 3 was published, but is missing")
  })
}

test "check --against needs two good decks" with scenarios {
  with_example(() => {
    bad = deck_json([retire("ci")])
    reason = `revision 1, change 1: there's no card "ci" by then`
    expect check_against(bad, bad) == refused("new.json: {reason}")
    expect check_against(small_deck, bad) == refused("published.json: {reason}")
    expect run_command("check deck.json --against gone.json")
      == CommandResult { exit_code: 3, stderr: "carry: gone.json: no such file or folder\n" }
    expect run_command("check deck.json --against").exit_code == 2
  })
}
