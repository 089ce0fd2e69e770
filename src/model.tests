// Compares the real code with a model that's written from the spec's words. The model has no
// versions: it holds the current cards, and takes the revisions one by one.
import time
import ./deck as decks
import ./progress { Progress }
import ./review_log { parse_log }
import ./samples
import ./tracing { Standing }

type Name = a | b | c | d | e | f
type Answer = again | hard | good | easy

// Chooses among the ids that would fit, so that nearly every change that's drawn can be made.
pub type Pick = Int where 0 <= it < 6
type MorePicks = List<Pick> where it.size <= 3
type Part = (Pick, Bool)  // A part's id, and whether its meaning is new.
type MoreParts = List<Part> where it.size <= 3

table Zone  | minutes: Int | offset: Str {
  wales     | 0            | "Z"
  patagonia | -180         | "-03:00"
  nepal     | 345          | "+05:45"
}

// A time on the learner's own clock, in March 2020.
data When { day: Day, hour: Hour, nanosecond: Digit, zone: Zone }
type Day = Int where 1 <= it <= 28
type Hour = Int where 0 <= it <= 23
type Digit = Int where 0 <= it <= 9

fn When.instant(self) -> (Int, Int) { ((@day * 24 + @hour) * 60 - @zone.minutes, @nanosecond) }

fn When.written(self) -> Text {
  "2020-03-{@day.zero_pad(2)}T{@hour.zero_pad(2)}:00:00.00000000{@nanosecond}{@zone.offset}"
}

pub type Event =
  | add(Pick)
  | reword(Pick)
  | retire(Pick)
  | split(Pick, Part, Part, MoreParts)
  | merge(Pick, Pick, MorePicks, into: Pick)
  | publish
  | study(Pick, Answer, When, revisions_behind: Pick)
  | answer_again(Answer, Zone, revisions_behind: Pick)  // The latest review's card, day and hour.
  | repeat(Pick)                                        // A review turns up in the log again.
  | sync(Pick, time.Offset)                             // The same, with its time in any offset.

// A level, and a practice date in days since the end of February 2020.
type Known = (Int, Int)
data Study { name: Name, answer: Answer, when: When, revision: Int, arrival: Int }
data Card { inherited: Known?, studies: List<Study> = [] }

fn Card.known(self) -> Known? {
  var known = @inherited
  for study in @studies.sorted_by(study => (study.when.instant(), study.arrival)) {
    before = known?.0 else 0
    raised = match study.answer {
      :again => 0
      :hard => before
      :good => before + 1
      :easy => before + 2
    }

    level = min(raised, 9)
    known = (level, study.when.day + [0, 1, 3, 7, 14, 30, 60, 120, 240, 365][level])
  }

  known
}

fn Study.line(self) -> Text {
  samples.review_at("r{@arrival}", @when.written(), @revision, @name.name, @answer.name)
}

// The cards that a change ends, and those that it makes, each with the cards that taught it.
data Change { written: Text, ended: List<Name>, made: List<(Name, List<Name>)> }

fn weakest(cards: Map<Name, Card>, sources: [Name]) -> Known? {
  known = sources.filter_map(name => cards[name].known())
  if known.size < sources.size { return none }
  (try known.map(each => each.0).min(), try known.map(each => each.1).min())
}

fn Change.apply(self, edit cards: Map<Name, Card>) {
  made = @made.map(((name, sources)) => (name, weakest(cards, sources)))
  cards.retain((name, _) => not @ended.has(name))
  for (name, inherited) in made { cards[name] = Card { inherited } }
}

pub data Model {
  start: Int = 0,  // The revision at which the learner's history begins.
  first_cards: Map<Name, Card> = Map(),
  revisions: List<List<Change>> = [],
  draft: List<Change> = [],
  studies: List<Study> = [],
  log: List<Text> = [],
}

fn Model.cards_at(self, revision: Int) -> Map<Name, Card> {
  var cards = @first_cards
  for number in @start..=revision {
    if number > @start {
      for change in @revisions[number - 1] { change.apply(edit cards) }
    }

    for study in @studies {
      if study.revision == number { cards[study.name].studies.push(study) }
    }
  }

  cards
}

pub fn Model.deck_json(self) -> Text {
  written = @revisions.map(changes => changes.map(change => change.written).join(","))
  samples.deck_json(written.map(changes => changes[..]))
}

// Takes one of these ids out, if any are left.
fn pick_from(edit names: List<Name>, pick: Pick) -> Name? {
  if names.is_empty() { none } else { names.remove(pick % names.size) }
}

// The change that an event stands for, or none if the deck has too few cards or free ids for it.
fn Model.change_for(self, event: Event) -> Change? {
  var cards = @cards_at(@revisions.size)
  for change in @draft { change.apply(edit cards) }
  var used = cards.keys(), free = Name.all.filter(name => not cards.has(name))
  match event {
    :add(pick) => {
      name = try pick_from(edit free, pick)
      Change { written: samples.add(name.name), ended: [], made: [(name, [])] }
    }
    :reword(pick) => {
      name = try pick_from(edit used, pick)
      Change { written: samples.reword(name.name), ended: [name], made: [(name, [name])] }
    }
    :retire(pick) => {
      name = try pick_from(edit used, pick)
      Change { written: samples.retire(name.name), ended: [name], made: [] }
    }
    :split(pick, one, two, more) => {
      name = try pick_from(edit used, pick)
      free.insert(0, name)
      var parts = List<(Str, Str)>(), made = List<(Name, List<Name>)>()
      for (part_pick, is_new) in [one, two] + more {
        part = pick_from(edit free, part_pick) else break
        parts.push((part.name, if is_new { "new" } else { "kept" }))
        made.push((part, if is_new { [] } else { [name] }))
      }

      if made.size < 2 { return none }
      Change { written: samples.split(name.name, parts), ended: [name], made }
    }
    :merge(one, two, more, pick) => {
      var ended = List<Name>()
      for source in [one, two] + more { ended.push(pick_from(edit used, source) else break) }
      if ended.size < 2 { return none }
      free = ended + free
      into = try pick_from(edit free, pick)
      written = samples.merge(ended.map(name => name.name), into.name)
      Change { written, ended, made: [(into, ended)] }
    }
    else => none
  }
}

// What a machine knows if its copy of the deck ends at this revision: none of the reviews that are
// ahead of that.
pub fn Model.up_to(self, revision: Int) -> Model {
  studies = @studies.filter(study => study.revision <= revision)
  Model {
    ..self,
    revisions: copy @revisions[..revision],
    studies,
    log: studies.map(study => study.line()),
  }
}

// Whether no card was studied in two revisions at one instant.
pub fn Model.has_no_ties(self) -> Bool {
  not @studies.any(one => @studies.any(other => {
    one.name == other.name
      and one.when.instant() == other.when.instant()
      and one.revision != other.revision
  }))
}

pub fn Model.publish(edit self) { @revisions.push(replace(edit @draft, [])) }

// The revision that a study app is showing. One that's behind sends its reviews late.
fn Model.shown(edit self, revisions_behind: Int) -> Int {
  if not @draft.is_empty() { @publish() }
  max(@revisions.size - revisions_behind, @start)
}

fn Model.study(edit self, name: Name, answer: Answer, when: When, revision: Int) {
  if not @cards_at(revision).has(name) { return }
  study = Study { name, answer, when, revision, arrival: @studies.size }
  @log.push(study.line())
  @studies.push(study)
}

pub fn Model.play(edit self, event: Event) {
  match event {
    :add(_) | :reword(_) | :retire(_) | :split(_, _, _, _) | :merge(_, _, _, _) => {
      @draft.push(@change_for(event) else return)
    }
    :publish => @publish()
    :study(pick, answer, when, revisions_behind) => {
      revision = @shown(revisions_behind)
      var names = @cards_at(revision).keys()
      @study(pick_from(edit names, pick) else return, answer, when, revision)
    }
    :answer_again(answer, zone, revisions_behind) => {
      latest = @studies.last() else return
      revision = @shown(revisions_behind)
      @study(latest.name, answer, When { ..latest.when, zone }, revision)
    }
    :repeat(pick) => {
      if pick < @studies.size { @log.push(@studies[@studies.size - 1 - pick].line()) }
    }
    :sync(pick, offset) => {
      study = @studies.get(@studies.size - 1 - pick) else return
      at = study.when.written()
      moment = time.Timestamp.parse(at) catch _ { panic("not a time") }
      @log.push(study.line().replace(at, moment.format_with_offset(offset)))
    }
  }
}

// Four cards are studied first, so that most changes have some progress to carry.
pub fn played(events: [Event]) -> Model {
  var model = Model {}
  for _ in 0..4 { model.play(:add(0)) }
  for pick, answer in [Answer.easy, :good, :easy, :hard] {
    model.play(
      :study(pick, answer, When { day: 10 - pick, hour: 12, nanosecond: 0, zone: :wales }, 0)
    )
  }

  for event in events { model.play(event) }
  model.publish()
  model
}

// The card of each review on this day of March 2020, by the learner's own clock.
pub fn Model.studied_on(self, day: Int) -> List<Text> {
  @studies.filter(study => study.when.day == day).map(study => "{study.name.name}")
}

pub fn expect_same(model: Model, standing: Standing) {
  day_zero = time.Date.parse("2020-02-29") else panic("not a date")
  var expected = Map<Text, Known>(), real = Map<Text, Known>()
  for name, card in model.cards_at(standing.revision) {
    if card.known() is some(known) { expected[name.name] = known }
  }

  for card, memory in standing.cards {
    real[card] = (memory.level, time.days_between(day_zero, memory.due))
  }

  expect real == expected
}

fn catch_up(edit progress: Progress, model: Model) -> Standing {
  deck = decks.parse(model.deck_json())
  for entry in parse_log(model.log.join("")).entries { _ = progress.add(deck, entry.review) }
  progress.move_to(deck, model.revisions.size)
  expect progress.revision == model.revisions.size
  progress.standing(deck)
}

fn new_learner() -> Progress {
  Progress(decks.parse(samples.deck_json([])), Standing { revision: 0, cards: Map() })
}

test "one update across every revision agrees with the model" (events: List<Event>) {
  model = played(events)
  var progress = new_learner()
  expect_same(model, catch_up(edit progress, model))
}

// Each update sees only the revisions published so far, and is offered the old reviews again.
test "an update at each revision agrees with the model each time" (events: List<Event>) {
  var model = played([]), progress = new_learner()
  for event in events {
    model.play(event)
    if model.draft.is_empty() { expect_same(model, catch_up(edit progress, model)) }
  }
}

test "a learner whose history begins halfway agrees with the model" (
  early: List<Event>,
  late: List<Event>,
) {
  var model = played(early), earlier = new_learner()
  var progress = Progress(decks.parse(model.deck_json()), catch_up(edit earlier, model))
  var first_cards = model.cards_at(model.revisions.size)
  for _, edit card in first_cards { card = Card { inherited: card.known() } }
  model = Model { start: model.revisions.size, first_cards, revisions: model.revisions }
  for event in late { model.play(event) }
  model.publish()
  expect_same(model, catch_up(edit progress, model))
}
