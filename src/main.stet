// carry: brings a learner's flashcard progress up to date with a deck that has been revised.
import cli
import io
import system
import ./deck { Deck }
import ./refusal { Refusal, refusal }

// Carries a learner's flashcard progress through a deck's revisions.
type Command =
  | check(deck: cli.File)  // check a deck before it's published

Command is cli.Cli

const exit_refused: u8 = 1
const exit_try_again: u8 = 3

fn read_deck(file: cli.File) -> Deck {
  source = io.read(file.path())
  deck.parse(source) catch e { fail refusal("{file.text()}: {e.reason}") }
}

fn check(cards: Deck) -> Text {
  count = cards.card_count(cards.latest()).with_noun("card")
  "{cards.name} is at revision {cards.latest()}, with {count}.\n"
}

// Returns what to print.
fn run(command: Command) -> Text {
  match command {
    :check(deck_file) => check(read_deck(deck_file))
  }
}

fn report(exit_code: u8, message: Str) -> u8 {
  io.report(exit_code, "carry: {system.unquoted_line(message)}")
}

fn main() -> u8 {
  command = cli.read<Command>("carry") catch e { return cli.report(e) }
  output = run(command) catch failure {
    return match failure {
      Refusal(refused) => report(exit_refused, refused.reason)
      io.Error(error) => report(exit_try_again, error.unquoted())
    }
  }

  io.with_stdout(print => print(output)) catch e {
    return report(exit_try_again, "the output is incomplete: {e.unquoted()}")
  }

  0
}
