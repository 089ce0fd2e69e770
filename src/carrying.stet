// Proves the rules on merges and new meanings, which reading the deck and tracing keep between
// them.
import ./changes { current, is_valid, versions_before }
import ./deck { Deck, RevisionNumber }
import ./deck_file { Revision }
import ./growth { a_change_lasts }
import ./reviews { Review }
import ./schedule { is_no_stronger, weakest }
import ./tracing { Standing, follow }

// This goes from a change as a volunteer wrote it to the progress that its cards begin with.
// It's about any change of any revision that comes after the learner's history starts.
pub proof fn each_change_carries_the_right_progress(
  deck: Deck,
  revisions: [Revision],
  at: Size,
  index: Size,
  start: Standing,
  reviews: [Review],
  revision: RevisionNumber,
) {
  require deck.is_made_of(deck.name, revisions), is_valid(revisions)
  require start.revision <= at < revisions.size, index < revisions[at].changes.size

  spec change = revisions[at].changes[index]
  spec before = versions_before(revisions, at, index)
  spec made = before.size  // The position of the first card that the change makes.

  claim if follow(deck, start, reviews, revision) returns courses {
    match change {
      :add(face) => deck.versions[made].face == face and courses[made].first is none
      :reword(face) => deck.versions[made].face == face
        and courses[made].first == courses[current(before, face.card)].last
      :split(split) => every k, part in split.into {
        kept = courses[current(before, split.card)].last
        deck.versions[made + k].face.card == part.card
          and courses[made + k].first == if part.meaning is :kept { kept } else { none }
      }
      :merge(merge) => deck.versions[made].face == merge.into
        and courses[made].first
          == weakest(merge.cards.map(card => courses[current(before, card)].last))
      :retire(retire) => not deck.versions[current(before, retire.card)].is_in(at + 1)
    }
  }

  // A merge never hides a card that the learner knew less well, or had to practice sooner.
  claim if change is :merge(merge) and follow(deck, start, reviews, revision) returns courses {
    every card in merge.cards {
      if courses[made].first is some(memory) {
        is_no_stronger(memory, courses[current(before, card)].last)
      }
    }
  }

  a_change_lasts(revisions, at, index)
  prove if change is :merge(merge) and follow(deck, start, reviews, revision) returns courses {
    identical(
      deck.versions[made].sources.map(source => courses[source].last),
      merge.cards.map(card => courses[current(before, card)].last),
    )
  }
}
