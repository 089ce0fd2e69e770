// carry: brings a learner's flashcard progress up to date with a deck that has been revised.
import cli
import io
import system
import time { Date }
import zone
import ./deck { Deck, RevisionNumber }
import ./learner { RetiredLogInUse }
import ./limit_options { LimitChange, LimitOptions }
import ./publishing
import ./refusal { Refusal, refusal }
import ./report

// Carries a learner's flashcard progress through a deck's revisions.
type Command =
  | update(deck: cli.File, learner: cli.File, Update)  // apply new reviews and revisions
  | explain(deck: cli.File, learner: cli.File)         // say what the last update changed
  | show(deck: cli.File, learner: cli.File)            // list a learner's practice dates
  | check(deck: cli.File, Check)                       // check a deck before it's published

data Update {
  to: RevisionNumber?,    // stop at this revision
  dry_run: Bool,          // say what would change, and change nothing
  per_day: LimitChange?,  // plan at most N cards a day from now on, or `off` for no limit
  today: Date?,           // plan from this date, and not from this machine's
}

data Check {
  against: cli.File?,  // also refuse edits to this deck's revisions, except to their wording
}

Command is cli.Cli
Check is cli.Cli { against as "--against PUBLISHED" }

Update is cli.Cli {
  to as "--to REVISION",
  dry_run as "-n --dry-run",
  per_day as "--per-day N",
  today as "--today DATE"
}

claim never uses files except [files.read, learner.update]
claim never uses learner.update except [run]

const exit_refused: u8 = 1
const exit_try_again: u8 = 3

fn read_deck(file: cli.File) -> Deck { parse_deck(file, io.read(file.path())) }

fn parse_deck(file: cli.File, source: [u8]) -> Deck {
  deck.parse(source) catch e { fail refusal("{file.text()}: {e.reason}") }
}

fn update(cards: Deck, folder: Path, options: Update) -> Text {
  limit = LimitOptions { per_day: options.per_day, today: options.today }
  outcome = learner.update(cards, folder, options.to else cards.latest(), options.dry_run, limit)
  for warning in outcome.warnings { Log.line("carry: {system.unquoted_line(warning)}") }
  report.update(cards, outcome, options.dry_run, options.per_day)
}

fn check(file: cli.File, options: Check) -> Text {
  claim if succeeds and options.against is not none { publishing.check_against returned _ }

  draft = io.read(file.path())
  cards = parse_deck(file, draft)
  if options.against is some(against) {
    published = io.read(against.path())
    _ = parse_deck(against, published)
    publishing.check_against(deck.decode(draft), deck.decode(published))
  }

  report.deck_summary(cards)
}

// Returns what to print.
fn run(command: Command) -> Text {
  // Only `update` can change a learner's files, and only as its options say.
  claim before learner.update(cards, _, revision, is_dry_run, limit) {
    command is :update(_, _, options)
      and is_dry_run == options.dry_run
      and revision == (options.to else cards.latest())
      and limit.per_day == options.per_day
      and limit.today == options.today
  }

  match command {
    :update(deck_file, folder, options) => update(read_deck(deck_file), folder.path(), options)
    :explain(deck_file, folder) => {
      cards = read_deck(deck_file)
      report.last_update(cards, learner.read_progress(cards, folder.path()))
    }
    :show(deck_file, folder) => {
      cards = read_deck(deck_file)
      report.practice_dates(cards, learner.read_progress(cards, folder.path()))
    }
    :check(deck_file, options) => check(deck_file, options)
  }
}

fn complain(exit_code: u8, message: Str) -> u8 {
  io.report(exit_code, "carry: {system.unquoted_line(message)}")
}

fn main() -> u8 {
  command = cli.read<Command>("carry") catch e { return cli.report(e) }
  output = run(command) catch failure {
    return match failure {
      Refusal(refused) => complain(exit_refused, refused.reason)
      RetiredLogInUse(log) => complain(exit_try_again, report.log_in_use(log))
      zone.UnknownZone(unknown) => complain(exit_try_again, report.unknown_zone(unknown))
      io.Error(error) => complain(exit_try_again, error.unquoted())
    }
  }

  io.with_stdout(print => print(output)) catch e {
    return complain(exit_try_again, report.lost_output(e))
  }

  0
}
