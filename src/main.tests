// How the tests in end_to_end/ run the command, look at its files and word its usual messages.
// Each file there has one subject. The learner is Sian, unless a test says otherwise.
import json
import server/scenarios { CommandResult, read_file, run_command, write_file }
import ./tracing { Standing }

pub const log_name = "sian/reviews.jsonl"
pub const retired_name = "sian/reviews.retired.jsonl"

pub const two_a_day = "--per-day 2 --today 2020-06-01"

// Plays the scene on a simulated machine that has these files, where commands run the real main.
pub fn with_files(files: [(Str, [u8])], scene: fn()) {
  scenarios.run(main, autostart: false, files: files, scene)
}

pub fn run_update(options: Str = "") -> CommandResult {
  run_command("update deck.json sian {options}")
}

pub fn dates() -> Text { run_command("show deck.json sian").stdout }

// Updates with an empty log, which takes the place of the retired one.
pub fn replace_retired_log() -> CommandResult {
  write_file(log_name, "")
  run_update()
}

pub fn learner_files() -> List<Text?> {
  ["sian/progress.json", log_name, retired_name].map(name => read_file(name))
}

pub fn saved_cards(learner: Str) -> Standing {
  json.decode<Standing>(read_file("{learner}/progress.json") else "")
}

pub fn append(name: Str, lines: [Text]) {
  if not lines.is_empty() {
    write_file(name, ((read_file(name) else "").bytes) + lines.join(""))
  }
}

// The lines of this output that give a card's practice date.
pub fn date_lines(output: Str) -> List<Text> {
  output.lines().filter(line => line.starts_with("  2")).map(line => "{line}")
}

pub const nothing_new = "Nothing is new at revision 2. `carry explain` repeats the last update.\n"
pub const dry_run_heading = "This is a dry run, so nothing was saved.\n"

pub fn refused(reason: Str) -> CommandResult {
  CommandResult { exit_code: 1, stderr: "carry: {reason}\n" }
}

pub fn refused_line(log: Str, line_number: Int, reason: Str) -> CommandResult {
  refused("{log}: line {line_number}: {reason}")
}

pub fn id_is_taken(id: Str) -> Text { "a different review already has the id \"{id}\"" }

pub fn passed_over(log: Str, line_number: Int, reason: Str) -> Text {
  "carry: {log}: line {line_number}: passed over: {reason}\n"
}
