// What she does at a stop: the activities that policies list, and any of her own.
import text_search
import unicode

pub const max_length = 40

pub type Words = Text where it.char_count() <= max_length

pub type Activity =
  | hiking
  | cycling
  | surfing
  | rafting
  | skiing
  | diving
  | scooter
  | trekking
  | climbing
  | paragliding
  | own(Words)  // One that isn't on the list, in her own spelling.

pub const listed: List<Activity> = [
  :hiking, :cycling, :surfing, :rafting, :skiing, :diving, :scooter, :trekking, :climbing,
  :paragliding,
]

claim every activity: Activity { listed.has(activity) != (activity is :own(_)) }

pub fn Activity.label(self) -> Str {
  match self {
    :hiking => "Hiking"
    :cycling => "Cycling"
    :surfing => "Surfing"
    :rafting => "Rafting"
    :skiing => "Skiing"
    :diving => "Scuba diving"
    :scooter => "Riding a scooter"
    :trekking => "High-altitude trekking"
    :climbing => "Rock climbing"
    :paragliding => "Paragliding"
    :own(words) => words
  }
}

// Capitals don't make another activity.
pub fn Activity.is_same_as(self, other: Activity) -> Bool {
  match (self, other) {
    (:own(mine), :own(theirs)) => unicode.name_key(mine) == unicode.name_key(theirs)
    else => self == other
  }
}

// Those whose label has each of the words, whatever spaces, hyphens and periods are around them.
pub fn matching(typed: Str) -> List<Activity> {
  trimmed = unicode.trim(typed)
  if not trimmed.is_empty() and not has_letter(trimmed) { return [] }
  spaced = trimmed.replace("-", " ").replace(".", " ")
  words = spaced.split(' ').list()
  listed.filter(it => words.all(word => text_search.contains(it.label(), word)))
}

fn has_letter(text: Str) -> Bool { text.chars.any(unicode.is_letter) }

pub type Refusal = no_letter | too_long | fits_several

// The activity that she means by what she has typed.
pub fn read(typed: Str) -> Activity {
  words = unicode.trim(typed)
  if not has_letter(words) { fail Refusal.no_letter }
  if words.char_count() > max_length { fail Refusal.too_long }
  match matching(words) {
    [] => :own(words)
    [only] => only
    else => fail Refusal.fits_several
  }
}
