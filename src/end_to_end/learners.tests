// The decks and learners that several subjects' tests start from.
import server/scenarios { write_file }
import ../main { log_name, passed_over, retired_name, run_update, with_files }
import ../samples { blank_progress, example_deck, example_log, example_progress, review, review_at }

pub fn with_example(scene: fn()) {
  files: [(Str, [u8])] = [
    ("deck.json", example_deck),
    ("sian/progress.json", example_progress),
    (log_name, example_log),
  ]
  with_files(files, scene)
}

// The example's cards after its log and every revision, worked out by hand.
pub const final_dates = """
  Cymraeg, revision 3 of 3
    2020-03-03  level 1  llaeth, llefrith (milk)
    2020-03-08  level 3  de (south)
    2020-03-12  level 4  ysgol (school)
    2020-03-20  level 5  ci (dog)
    2020-04-07  level 5  de (right-hand side)
    unlearned            ysgol (ladder)
    unlearned            dŵr (water)

  """

// The hardest update: each log has a review that's nowhere else, and one log replaces the other.
pub fn with_two_logs(scene: fn()) {
  with_example(() => {
    expect run_update("--to 2").exit_code == 0
    write_file(retired_name, concat([example_log, review("late", 9, 1, "ysgol", "good")]))
    write_file(log_name, review("new", 10, 2, "ysgol-ladder", "good"))
    scene()
  })
}

// Neither has studied yet. Huw is there to be compared with Sian.
pub fn with_new_learners(scene: fn()) {
  with_example(() => {
    for learner in ["sian", "huw"] { write_file("{learner}/progress.json", blank_progress()) }
    write_file(log_name, "")
    scene()
  })
}

// "de" is split in revision 2, which also adds "dwr".
pub const small_deck = """
  \{"deck": "Cymraeg", "revisions": [
    \{"revision": 1, "changes": [
      \{"type": "add", "card": "ci", "welsh": "ci", "english": "dog"},
      \{"type": "add", "card": "de", "welsh": "de", "english": "south"}]},
    \{"revision": 2, "changes": [
      \{"type": "split", "card": "de", "into": [
        \{"card": "de", "welsh": "de", "english": "south", "meaning": "kept"},
        \{"card": "de-right", "welsh": "de", "english": "right", "meaning": "new"}]},
      \{"type": "add", "card": "dwr", "welsh": "dwr", "english": "water"}]}]}
  """

pub fn with_small_deck(revision: Int, log: Str, scene: fn()) {
  with_example(() => {
    write_file("deck.json", small_deck)
    write_file("sian/progress.json", blank_progress(revision))
    write_file(log_name, log)
    scene()
  })
}

// Its second revision has a rewording, a merge and a retirement.
const tidied_deck = """
  \{"deck": "Cymraeg", "revisions": [
    \{"revision": 1, "changes": [
      \{"type": "add", "card": "ci", "welsh": "ci", "english": "dog"},
      \{"type": "add", "card": "cath", "welsh": "cath", "english": "cat"},
      \{"type": "add", "card": "llaeth", "welsh": "llaeth", "english": "milk"},
      \{"type": "add", "card": "llefrith", "welsh": "llefrith", "english": "milk"},
      \{"type": "add", "card": "ffacs", "welsh": "ffacs", "english": "fax"}]},
    \{"revision": 2, "note": "tidying up", "changes": [
      \{"type": "reword", "card": "ci", "welsh": "ci", "english": "dog, hound"},
      \{"type": "merge", "cards": ["llaeth", "llefrith"],
        "into": \{"card": "llaeth", "welsh": "llaeth, llefrith", "english": "milk"}},
      \{"type": "retire", "card": "ffacs"}]}]}
  """

// Sian has no files yet.
pub fn with_tidied_deck(scene: fn()) {
  files: [(Str, [u8])] = [("deck.json", tidied_deck)]
  with_files(files, scene)
}

// A laptop's copy of a deck, which lacks the third revision that the learner's phone may have.
pub const laptop_deck = """
  \{"deck": "Cymraeg", "revisions": [
    \{"revision": 1, "changes": [
      \{"type": "add", "card": "ci", "welsh": "ci", "english": "dog"},
      \{"type": "add", "card": "cath", "welsh": "cath", "english": "cat"},
      \{"type": "add", "card": "de", "welsh": "de", "english": "south; right"}]},
    \{"revision": 2, "changes": [
      \{"type": "split", "card": "de", "into": [
        \{"card": "de-south", "welsh": "de", "english": "south", "meaning": "kept"},
        \{"card": "de-right", "welsh": "de", "english": "right", "meaning": "kept"}]}]}]}
  """

pub const no_third_revision = "this copy of the deck ends at revision 2, before revision 3"

pub fn with_laptop(revision: Int, log: [Text], scene: fn()) {
  source = """
    \{"deck": "Cymraeg", "revision": {revision}, "cards": \{
      "ci": \{"level": 2, "due": "2020-03-01"},
      "cath": \{"level": 1, "due": "2020-03-02"},
      "{if revision == 1 { "de" } else { "de-south" }}": \{"level": 3, "due": "2020-03-05"}}}
    """
  with_example(() => {
    write_file("deck.json", laptop_deck)
    write_file("sian/progress.json", source)
    write_file(log_name, log.join(""))
    scene()
  })
}

pub fn publish_third_revision() {
  third = "\{\"revision\": 3, \"changes\": [{samples.add("afal")}]}"
  write_file("deck.json", laptop_deck.trim_suffix("]}") + ", {third}]}")
}

// What the laptop's learner is told of one `good` for "ci", whose practice is then on this date.
pub fn ci_moves_up(due: Str) -> Text {
  """
    Cymraeg: stayed at revision 2 and applied 1 review.

    Reviews
      ci (dog): 1 review, from level 2 to level 3

    New practice dates
      {due}  level 3  ci (dog)

    """
}

pub const wrong_time = "2999-01-01T09:00:00Z"
pub const right_time = "2020-03-03T09:00:00Z"

// A log whose second review has this time.
pub fn log_with_time(at: Str) -> List<Text> {
  [
    review("r1", 1, 2, "ci", "good"),
    review_at("r2", at, 2, "cath", "easy"),
    review("r3", 4, 2, "cath", "good"),
  ]
}

pub fn with_wrong_time_saved(scene: fn()) {
  with_laptop(2, log_with_time(wrong_time), () => {
    expect run_update().stderr == passed_over(log_name, 2, "{wrong_time} is in the future")
    scene()
  })
}
