// Compares the real code with a model that's written from the spec's words. The model has no
// versions and no history: it holds the current cards, and takes the revisions one by one.
import time
import ./deck as decks
import ./progress { Progress }
import ./reviews { parse_log }
import ./samples
import ./tracing { Standing }

type Name = a | b | c | d
type Answer = again | hard | good | easy
type Day = Int where 1 <= it <= 28

type Event =
  | add(Name)
  | reword(Name)
  | retire(Name)
  | split(Name, Name, Bool, Name, Bool)  // Each part's id, and whether its meaning is new.
  | merge(Name, Name, Name)
  | publish
  | study(Name, Answer, Day)

// A level, and a practice date in days since the end of February 2020.
type Known = (Int, Int)
data Card { inherited: Known?, answers: List<(Int, Answer)> = [] }

fn Card.known(self) -> Known? {
  var known = @inherited
  for (day, answer) in @answers.sorted_by(((day, _)) => day) {
    before = known?.0 else 0
    raised = match answer {
      :again => 0
      :hard => before
      :good => before + 1
      :easy => before + 2
    }

    level = min(raised, 9)
    known = (level, day + [0, 1, 3, 7, 14, 30, 60, 120, 240, 365][level])
  }

  known
}

data Model {
  cards: Map<Name, Card> = Map(),
  draft: List<Text> = [],
  revisions: List<Text> = [],
  log: List<Text> = [],
}

// Makes a change, unless it doesn't fit the cards that are there.
fn Model.change(edit self, written: Str, ended: [Name], made: [(Name, Known?)]) {
  var cards = @cards
  for name in ended { _ = cards.swap_remove(name) else return }
  for (name, inherited) in made {
    if cards.has(name) { return }
    cards[name] = Card { inherited }
  }

  @cards = cards
  @draft.push(written)
}

fn Model.known(self, name: Name) -> Known? { (try @cards.get(name)).known() }

fn Model.publish(edit self) {
  @revisions.push(@draft.join(","))
  @draft.clear()
}

fn meaning(is_new: Bool) -> Str {
  if is_new { "new" } else { "kept" }
}

fn Model.play(edit self, event: Event) {
  match event {
    :add(name) => @change(samples.add(name.name), [], [(name, none)])
    :reword(name) => @change(samples.reword(name.name), [name], [(name, @known(name))])
    :retire(name) => @change(samples.retire(name.name), [name], [])
    :split(name, one, is_one_new, two, is_two_new) => @change(
      samples.split(name.name, [(one.name, meaning(is_one_new)), (two.name, meaning(is_two_new))]),
      [name],
      [
        (one, if is_one_new { none } else { @known(name) }),
        (two, if is_two_new { none } else { @known(name) }),
      ],
    )
    :merge(one, two, into) => {
      var weakest: Known? = none
      if @known(one) is some(x) and @known(two) is some(y) {
        weakest = (min(x.0, y.0), min(x.1, y.1))
      }

      @change(samples.merge([one.name, two.name], into.name), [one, two], [(into, weakest)])
    }
    :publish => @publish()
    :study(name, answer, day) => {
      if not @draft.is_empty() { @publish() }
      edit card = @cards.get(name) else return
      card.answers.push((day, answer))
      @log.push(samples.review("r{@log.size}", day, @revisions.size, name.name, answer.name))
    }
  }
}

// Three cards are studied first, so that most changes have some progress to carry.
fn played(events: [Event]) -> Model {
  var model = Model {}
  for name in [Name.a, :b, :c] { model.play(:add(name)) }
  for name, answer in Map.of_pairs([(Name.a, Answer.easy), (:b, :good), (:c, :easy)]) {
    model.play(:study(name, answer, 10 - Int(name)))
  }

  for event in events { model.play(event) }
  model.publish()
  model
}

fn expect_same(model: Model, standing: Standing) {
  day_zero = time.Date.parse("2020-02-29") else panic("not a date")
  expect standing.cards.size == Name.all.count(name => model.known(name) is not none)
  for name in Name.all {
    real = standing.cards.get(name.name)
    expect real.map(memory => (Int(memory.level), time.days_between(day_zero, memory.due)))
      == model.known(name)
  }
}

fn catch_up(edit progress: Progress, model: Model) -> Standing {
  deck = decks.parse(samples.deck_json(model.revisions.map(changes => changes[..])))
  for entry in parse_log(model.log.join("")).entries { _ = progress.record(deck, entry.review) }
  progress.move_to(deck, deck.latest())
  progress.standing(deck)
}

fn new_learner() -> Progress {
  Progress(decks.parse(samples.deck_json([])), Standing { revision: 0, cards: Map() })
}

test "one update across every revision agrees with the model" (events: List<Event>) {
  model = played(events)
  var progress = new_learner()
  expect_same(model, catch_up(edit progress, model))
}

// Each update sees only the revisions published so far, and is offered the old reviews again.
test "an update at each revision agrees with the model each time" (events: List<Event>) {
  var model = played([]), progress = new_learner()
  for event in events {
    model.play(event)
    if model.draft.is_empty() { expect_same(model, catch_up(edit progress, model)) }
  }
}

test "a learner whose history begins halfway agrees with the model" (
  early: List<Event>,
  late: List<Event>,
) {
  var model = played(early), earlier = new_learner()
  start = catch_up(edit earlier, model)
  var progress =
    Progress(decks.parse(samples.deck_json(model.revisions.map(changes => changes[..]))), start)
  model.log.clear()
  for _, edit card in model.cards { card = Card { inherited: card.known() } }
  for event in late { model.play(event) }
  model.publish()
  expect_same(model, catch_up(edit progress, model))
}
