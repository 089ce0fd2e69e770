// What a review is, and when two are the same.
import json { Json }
import ./deck_file { CardId, Line }
import ./schedule { Grade }
import ./study_time { StudyTime }

// It may be far beyond any that a deck could have.
pub type ShownRevision = Int where it >= 0

// `revision` is the one that the app was showing, so it says which version of `card` was studied.
pub data Review { id: Line, at: StudyTime, revision: ShownRevision, card: CardId, grade: Grade }
pub Review is Json

pub fn Review.is_same_but_for_time(self, other: Review) -> Bool {
  @id == other.id and @revision == other.revision and @card == other.card and @grade == other.grade
}

// Whether one is a repeat of the other. A sync may have written its time in another offset.
pub fn Review.is_same_as(self, other: Review) -> Bool {
  @is_same_but_for_time(other) and @at.instant == other.at.instant
}

pub spec fn includes(reviews: [Review], review: Review) -> Bool {
  any other in reviews { other.is_same_as(review) }
}

pub const field_names: List<Text> = ["id", "at", "revision", "card", "grade"]

pub proof fn a_review_reads_back(review: Review) {
  claim json.try_decode<Review>(json.encode(review)) == review
}
