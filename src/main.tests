// How the tests in end_to_end/ run the command, look at its files and word its usual messages.
// Each file there has one subject. The learner is Sian, unless a test says otherwise.
import json
import tasks
import time
import server/scenarios { CommandResult, read_file, run_command, write_file }
import ./model { Event, Model, Pick, expect_same, played }
import ./samples { blank_progress, example_deck, example_log, example_progress, review, review_at }
import ./tracing { Standing }

pub const log_name = "sian/reviews.jsonl"
pub const retired_name = "sian/reviews.retired.jsonl"

pub const two_a_day = "--per-day 2 --today 2020-06-01"

// Plays the scene on a simulated machine that has these files, where commands run the real main.
pub fn with_files(files: [(Str, [u8])], scene: fn()) {
  scenarios.run(main, autostart: false, files: files, scene)
}

pub fn run_update(options: Str = "") -> CommandResult {
  run_command("update deck.json sian {options}")
}

pub fn dates() -> Text { run_command("show deck.json sian").stdout }

// Updates with an empty log, which takes the place of the retired one.
pub fn replace_retired_log() -> CommandResult {
  write_file(log_name, "")
  run_update()
}

pub fn learner_files() -> List<Text?> {
  ["sian/progress.json", log_name, retired_name].map(name => read_file(name))
}

pub fn saved_cards(learner: Str) -> Standing {
  json.decode<Standing>(read_file("{learner}/progress.json") else "")
}

pub fn append(name: Str, lines: [Text]) {
  if not lines.is_empty() {
    write_file(name, ((read_file(name) else "").bytes) + lines.join(""))
  }
}

// The lines of this output that give a card's practice date.
pub fn date_lines(output: Str) -> List<Text> {
  output.lines().filter(line => line.starts_with("  2")).map(line => "{line}")
}

pub const nothing_new = "Nothing is new at revision 2. `carry explain` repeats the last update.\n"
pub const dry_run_heading = "This is a dry run, so nothing was saved.\n"

pub fn refused(reason: Str) -> CommandResult {
  CommandResult { exit_code: 1, stderr: "carry: {reason}\n" }
}

pub fn refused_line(log: Str, line_number: Int, reason: Str) -> CommandResult {
  refused("{log}: line {line_number}: {reason}")
}

pub fn id_is_taken(id: Str) -> Text { "a different review already has the id \"{id}\"" }

pub fn passed_over(log: Str, line_number: Int, reason: Str) -> Text {
  "carry: {log}: line {line_number}: passed over: {reason}\n"
}

// The example's cards after its log and every revision, worked out by hand.
pub const final_dates = """
  Cymraeg, revision 3 of 3
    2020-03-03  level 1  llaeth, llefrith (milk)
    2020-03-08  level 3  de (south)
    2020-03-12  level 4  ysgol (school)
    2020-03-20  level 5  ci (dog)
    2020-04-07  level 5  de (right-hand side)
    unlearned            ysgol (ladder)
    unlearned            dŵr (water)

  """

pub fn with_example(scene: fn()) {
  files: [(Str, [u8])] = [
    ("deck.json", example_deck),
    ("sian/progress.json", example_progress),
    (log_name, example_log),
  ]
  with_files(files, scene)
}

// Neither has studied yet. Huw is there to be compared with Sian.
pub fn with_new_learners(scene: fn()) {
  with_example(() => {
    for learner in ["sian", "huw"] { write_file("{learner}/progress.json", blank_progress()) }
    write_file(log_name, "")
    scene()
  })
}

// A generated deck and log that grow between a learner's visits.
pub data Story { world: Model, lines_delivered: Size = 0 }

// Plays what happens before the next visit, publishes a revision, and delivers both.
pub fn Story.go_on(edit self, events: [Event]) -> List<Text> {
  for event in events { @world.play(event) }
  @world.publish()
  @deliver()
}

// Writes the deck as it now stands, and returns the lines that haven't been logged yet.
pub fn Story.deliver(edit self) -> List<Text> {
  write_file("deck.json", @world.deck_json())
  lines = copy @world.log[@lines_delivered..]
  @lines_delivered = @world.log.size
  lines
}

// The log that a study app adds to. One that it opened before the last update has been retired.
pub fn app_log(has_old_log_open: Bool) -> Str {
  if has_old_log_open and read_file(retired_name) is not none { retired_name } else { log_name }
}

// Generated reviews are all in March 2020.
pub type MarchDay = Int where 1 <= it <= 28

pub fn in_march(day: MarchDay) -> Date { Date { year: 2020, month: 3, day } }

// "de" is split in revision 2, which also adds "dwr".
pub const small_deck = """
  \{"deck": "Cymraeg", "revisions": [
    \{"revision": 1, "changes": [
      \{"type": "add", "card": "ci", "welsh": "ci", "english": "dog"},
      \{"type": "add", "card": "de", "welsh": "de", "english": "south"}]},
    \{"revision": 2, "changes": [
      \{"type": "split", "card": "de", "into": [
        \{"card": "de", "welsh": "de", "english": "south", "meaning": "kept"},
        \{"card": "de-right", "welsh": "de", "english": "right", "meaning": "new"}]},
      \{"type": "add", "card": "dwr", "welsh": "dwr", "english": "water"}]}]}
  """

pub fn with_small_deck(revision: Int, log: Str, scene: fn()) {
  with_example(() => {
    write_file("deck.json", small_deck)
    write_file("sian/progress.json", blank_progress(revision))
    write_file(log_name, log)
    scene()
  })
}

// The hardest update: each log has a review that's nowhere else, and one log replaces the other.
pub fn with_two_logs(scene: fn()) {
  with_example(() => {
    expect run_update("--to 2").exit_code == 0
    write_file(retired_name, concat([example_log, review("late", 9, 1, "ysgol", "good")]))
    write_file(log_name, review("new", 10, 2, "ysgol-ladder", "good"))
    scene()
  })
}

// A laptop's copy of a deck, which lacks the third revision that the learner's phone may have.
pub const laptop_deck = """
  \{"deck": "Cymraeg", "revisions": [
    \{"revision": 1, "changes": [
      \{"type": "add", "card": "ci", "welsh": "ci", "english": "dog"},
      \{"type": "add", "card": "cath", "welsh": "cath", "english": "cat"},
      \{"type": "add", "card": "de", "welsh": "de", "english": "south; right"}]},
    \{"revision": 2, "changes": [
      \{"type": "split", "card": "de", "into": [
        \{"card": "de-south", "welsh": "de", "english": "south", "meaning": "kept"},
        \{"card": "de-right", "welsh": "de", "english": "right", "meaning": "kept"}]}]}]}
  """

pub const no_third_revision = "this copy of the deck ends at revision 2, before revision 3"

pub fn with_laptop(revision: Int, log: [Text], scene: fn()) {
  source = """
    \{"deck": "Cymraeg", "revision": {revision}, "cards": \{
      "ci": \{"level": 2, "due": "2020-03-01"},
      "cath": \{"level": 1, "due": "2020-03-02"},
      "{if revision == 1 { "de" } else { "de-south" }}": \{"level": 3, "due": "2020-03-05"}}}
    """
  with_example(() => {
    write_file("deck.json", laptop_deck)
    write_file("sian/progress.json", source)
    write_file(log_name, log.join(""))
    scene()
  })
}

pub fn publish_third_revision() {
  third = "\{\"revision\": 3, \"changes\": [{samples.add("afal")}]}"
  write_file("deck.json", laptop_deck.trim_suffix("]}") + ", {third}]}")
}

// What the laptop's learner is told of one `good` for "ci", whose practice is then on this date.
pub fn ci_moves_up(due: Str) -> Text {
  """
    Cymraeg: stayed at revision 2 and applied 1 review.

    Reviews
      ci (dog): 1 review, from level 2 to level 3

    New practice dates
      {due}  level 3  ci (dog)

    """
}

// A log whose second review has this time.
pub fn log_with_time(at: Str) -> List<Text> {
  [
    review("r1", 1, 2, "ci", "good"),
    review_at("r2", at, 2, "cath", "easy"),
    review("r3", 4, 2, "cath", "good"),
  ]
}

const wrong_time = "2999-01-01T09:00:00Z"
pub const right_time = "2020-03-03T09:00:00Z"

pub fn with_wrong_time_saved(scene: fn()) {
  with_laptop(2, log_with_time(wrong_time), () => {
    expect run_update().stderr == passed_over(log_name, 2, "{wrong_time} is in the future")
    scene()
  })
}

test "a review that was passed over counts once its time is mended, and then can't be altered"
    with scenarios {
  with_wrong_time_saved(() => {
    write_file(retired_name, log_with_time(right_time).join(""))
    stdout = """
      Cymraeg: stayed at revision 2 and applied 1 review.

      Reviews
        cath (cat): 1 review, from level 2 to level 4

      New practice dates
        2020-03-18  level 4  cath (cat)

      """

    expect run_update() == CommandResult { stdout }
    expect run_command("explain deck.json sian") == CommandResult { stdout }
    write_file(retired_name, log_with_time(each("2020-03-02T09:00:00Z", wrong_time)).join(""))
    expect run_update() == refused_line(retired_name, 2, id_is_taken("r2"))
  })
}

// Which reviews had a wrong clock, and how the learner goes about putting them right.
data Mending {
  wrong: List<Pick>,          // Counted back from the latest review.
  gets_it_wrong_first: Bool,  // So the first new time is ahead too.
  old_time_has_come: Bool,
  lines_are_gone: Bool,  // From both logs, so they're written afresh in the log.
}

// The log, with this time on each line of the reviews that had a wrong clock.
fn Mending.log_at(self, world: Model, at: Moment) -> Text {
  world.log
    .map(line => {
      fields = json.parse(line)
      is_wrong = @wrong.any(pick => fields.at("id").text() == "r{world.studies.size - 1 - pick}")
      if is_wrong { line.replace(fields.at("at").text(), "{at}") } else { line }
    })
    .join("")
}

fn Mending.update_with(self, log: Str) -> CommandResult {
  write_file(retired_name, if @lines_are_gone { "" } else { log })
  if @lines_are_gone { write_file(log_name, log) }
  run_update()
}

test "a learner who mends their times ends like one whose clock was always right" (
  events: List<Event>,
  mending: Mending,
) with scenarios {
  with_new_learners(() => {
    world = played(events)
    write_file("deck.json", world.deck_json())
    write_file(log_name, mending.log_at(world, Clock.now() + 30h))
    expect run_update().exit_code == 0
    if mending.gets_it_wrong_first {
      at = Clock.now() + 29h
      said = mending.update_with(mending.log_at(world, at))
      expect said.stdout.starts_with("Nothing is new")
      expect said.stderr.lines().all(line => line.contains("passed over: {time.Timestamp.of(at)} "))
    }

    if mending.old_time_has_come { expect tasks.sleep(7h) == :woke }
    said = mending.update_with(world.log.join(""))
    expect said.exit_code == 0 and said.stderr == ""
    expect_same(world, saved_cards("sian"))

    write_file(log_name, world.log.join(""))
    expect run_update().stdout.starts_with("Nothing is new")
    expect_same(world, saved_cards("sian"))
  })
}

test "two lines that disagree are refused, whichever log has them" with scenarios {
  with_wrong_time_saved(() => {
    (older, newer, blamed) = each(
      (wrong_time, right_time, log_name),
      (right_time, wrong_time, retired_name),
      (right_time, "2020-03-02T09:00:00Z", log_name),
      ("2999-01-01T10:00:00+01:00", right_time, log_name),
    )

    write_file(retired_name, log_with_time(older).join(""))
    write_file(log_name, log_with_time(newer).join(""))
    files = learner_files()
    expect run_update() == refused_line(blamed, 2, id_is_taken("r2")) and learner_files() == files
  })
}

test "only a review's time can be mended" with scenarios {
  with_wrong_time_saved(() => {
    (revision, card, grade) = each((1, "cath", "easy"), (2, "ci", "easy"), (2, "cath", "good"))
    write_file(retired_name, review_at("r2", each(right_time, wrong_time), revision, card, grade))
    expect run_update() == refused_line(retired_name, 1, id_is_taken("r2"))
  })
}

test "a mended time may come in two offsets, and the first gives its day" with scenarios {
  with_wrong_time_saved(() => {
    write_file(retired_name, review_at("r2", "2020-06-02T00:30:00+01:00", 2, "cath", "easy"))
    write_file(log_name, review_at("r2", "2020-06-01T23:30:00Z", 2, "cath", "easy"))
    expect run_update().stdout.ends_with("2020-06-16  level 4  cath (cat)\n")
  })
}

test "a review of a later revision can be mended while it's passed over, and not once it's kept"
    with scenarios {
  with_laptop(2, [review_at("r2", wrong_time, 3, "afal", "easy")], () => {
    expect run_update().exit_code == 0
    write_file(retired_name, review("r2", 1, 3, "afal", "easy"))
    expect run_update() == CommandResult {
      stdout: nothing_new,
      stderr: passed_over(retired_name, 1, no_third_revision),
    }

    publish_third_revision()
    expect run_update("--to 2").stdout.contains("keeping 1 for a later revision")
    if each(true, false) { write_file("deck.json", laptop_deck) }
    write_file(retired_name, review("r2", 2, 3, "afal", "easy"))
    expect run_update("--to 2") == refused_line(retired_name, 1, id_is_taken("r2"))

    write_file(retired_name, "")
    publish_third_revision()
    expect run_update().stdout.ends_with("2020-03-04  level 2  afal (word)\n")
  })
}
