// What the results give a loss for: one mishap by itself, or the bad trip.
import ./comparison { Quote }
import ./plan { Mishap }
import ./settlement { Settlement }

// `position` is the mishap's place in her list.
pub type Topic = mishap(position: Size, id: Int, title: Text) | bad_trip

// The mishaps are in her order, and the bad trip comes after them.
pub fn topics_for(mishaps: [Mishap], has_bad_trip: Bool) -> List<Topic> {
  singles = List.filled_by(mishaps.size, at => Topic.mishap(at, mishaps[at].id, mishaps[at].title))
  if has_bad_trip { singles + [Topic.bad_trip] } else { singles }
}

pub fn Topic.title(self) -> Str {
  match self {
    :mishap(_, _, title) => title
    :bad_trip => "Bad trip"
  }
}

// A mishap is still the same one after it's moved or renamed.
pub fn Topic.is_same_as(self, other: Topic) -> Bool {
  match (self, other) {
    (:mishap(_, mine, _), :mishap(_, theirs, _)) => mine == theirs
    else => self == other
  }
}

// The quote has to be for the plan that the topic comes from.
pub fn Topic.settlement_in(self, quote: Quote) -> read Settlement {
  match self {
    :mishap(position, _, _) => quote.settlements[position]
    :bad_trip => quote.bad_trip?.whole else panic("a plan's bad trip is in each of its quotes")
  }
}
