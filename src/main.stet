// carry: brings a learner's flashcard progress up to date with a deck that has been revised.
import cli
import io
import system
import ./deck { Deck }
import ./learner
import ./report
import ./refusal { Refusal, refusal }

// Carries a learner's flashcard progress through a deck's revisions.
type Command =
  | show(deck: cli.File, learner: cli.File)  // list a learner's practice dates
  | check(deck: cli.File)                    // check a deck before it's published

Command is cli.Cli

const exit_refused: u8 = 1
const exit_try_again: u8 = 3

fn read_deck(file: cli.File) -> Deck {
  source = io.read(file.path())
  deck.parse(source) catch e { fail refusal("{file.text()}: {e.reason}") }
}

fn check(cards: Deck) -> Text {
  count = cards.card_count(cards.latest()).with_noun("card")
  "{cards.name} is at revision {cards.latest()}, with {count}.\n"
}

// Returns what to print.
fn run(command: Command) -> Text {
  match command {
    :show(deck_file, folder) => {
      cards = read_deck(deck_file)
      report.practice_dates(cards, learner.read_progress(cards, folder.path()).progress)
    }
    :check(deck_file) => check(read_deck(deck_file))
  }
}

fn complain(exit_code: u8, message: Str) -> u8 {
  io.report(exit_code, "carry: {system.unquoted_line(message)}")
}

fn main() -> u8 {
  command = cli.read<Command>("carry") catch e { return cli.report(e) }
  output = run(command) catch failure {
    return match failure {
      Refusal(refused) => complain(exit_refused, refused.reason)
      io.Error(error) => complain(exit_try_again, error.unquoted())
    }
  }

  io.with_stdout(print => print(output)) catch e {
    return complain(exit_try_again, "the output is incomplete: {e.unquoted()}")
  }

  0
}
