// Proofs that saved progress reads back as it was, and comes to the same cards and plan.
part of progress_file

// A file that an update wrote has the cards that its replayed history comes to, with a longer copy
// of the deck or a shorter one.
proof fn saved_cards_follow(
  deck: Deck,
  file: ProgressFile,
  replayed: Progress,
  cards: Map<CardId, Memory>,
) {
  require file.history is some(history)
    and replayed.start == history.start
    and replayed.reviews == history.reviews
    and replayed.passed_over == history.passed_over
  require are_cards(cards, deck, replayed.start, replayed.accepted(), file.revision)

  claim every writer: Deck {
    every saved: Saved {
      if is_file_of(file, writer, saved) and goes_with(saved, writer, deck) {
        earned_in(file) == cards
      }
    }
  } by {
    accepted_alike(replayed.reviews, saved.progress.passed_over, replayed.passed_over)
    spec earned = earned_in(file)
    spec start = saved.progress.start
    spec accepted = replayed.accepted()
    if is_later_copy(deck, writer) {
      cards_agree(earned, cards, writer, deck, start, replayed.start, accepted, file.revision)
    } else {
      cards_agree(cards, earned, deck, writer, replayed.start, start, accepted, file.revision)
    }
  }
}

proof fn reads_back(file: ProgressFile) {
  claim json.means_as_saved(json.pretty(json.encode(file)) + "\n", file)
}

// A file that's read back may have its maps in another order than the one that was written.
proof fn stands_for_any_copy(file: ProgressFile) {
  claim every written: ProgressFile {
    every writer: Deck {
      every saved: Saved {
        if written == file and is_file_of(written, writer, saved) {
          is_file_of(file, writer, saved)
        }
      }
    }
  } by {
    copy_is_as_good(written, file, writer, saved)
  }
}

proof fn copy_is_as_good(written: ProgressFile, file: ProgressFile, deck: Deck, saved: Saved) {
  require written == file, is_file_of(written, deck, saved)
  claim is_file_of(file, deck, saved)

  if written.history is some(history)
      and history.plan is some(plan)
      and file.history is some(same) {
    accepted_alike(history.reviews, history.passed_over, same.passed_over)
    order_is_no_matter(
      written.cards,
      file.cards,
      plan.earned,
      earned_in(file),
      accepted_in(history.reviews, history.passed_over),
      plan.limit(),
    )
  }

  prove earned_in(written) == earned_in(file)
  prove follows_plan(file)
}

proof fn restored_alike(file: ProgressFile, one: Saved, other: Saved) {
  require is_restored(one, file), is_restored(other, file)
  claim is_same(one, other)
}

pub proof fn has_one_reading(source: [u8], one: Saved, other: Saved) {
  require reads_as(source, one), reads_as(source, other)
  claim is_same(one, other)

  prove every file: ProgressFile {
    if json.means_as_saved(json.unmarked(source), file) { is_same(one, other) }
  } by {
    restored_alike(file, one, other)
  }
}

pub proof fn reads_as_written(source: [u8], deck: Deck, saved: Saved, found: Saved) {
  require holds(source, deck, saved), reads_as(source, found)
  claim is_same(found, saved)

  prove every file: ProgressFile {
    if json.means_as_saved(source, file) and is_file_of(file, deck, saved) { is_same(found, saved) }
  } by {
    restored_alike(file, found, saved)
  }
}

// The cards depend only on the start, the revision and the accepted reviews, and the plan only on
// those and the limit.
pub proof fn cards_and_plans_agree(deck: Deck, one: Saved, other: Saved) {
  spec a = one.progress
  spec b = other.progress

  require a.start == b.start,
    a.revision == b.revision <= deck.latest(),
    a.accepted() == b.accepted()

  claim if a.standing(deck) returns first and b.standing(deck) returns second { first == second }
  claim if one.limit == other.limit
      and one.plan(deck) returns some(first)
      and other.plan(deck) returns some(second) {
    first.planned == second.planned
  }

  accepted = a.accepted()
  if a.standing(deck) returns first and b.standing(deck) returns second {
    cards_agree(first.cards, second.cards, deck, deck, a.start, b.start, accepted, a.revision)
  }

  if one.limit == other.limit
      and one.plan(deck) returns some(first)
      and other.plan(deck) returns some(second) {
    cards_agree(first.earned, second.earned, deck, deck, a.start, b.start, accepted, a.revision)
    plans_agree(first.planned, second.planned, first.earned, second.earned, accepted, first.limit)
  }
}
