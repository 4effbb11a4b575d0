// A list of activities as she enters it at a stop: when it starts and ends, when Enter picks, and
// what it does to the stop.
import unicode
import ./activities { Activity, Refusal }
import ./trip { Stop }

pub type FieldEvent =
  | typed(text: Text)      // She has changed the text herself.
  | rewritten(text: Text)  // The field has taken an entry out, or put one back to be corrected.
  | entered                // Something new has reached the stop, to be counted or refused.
  | moved                  // She has moved through the options by a key.
  | opened                 // She has clicked the field while its options were closed.
  | focused
  | pressed_enter

// Where she is in a list.
pub type Progress {
  pub readonly text: Text = "",
  // A typed list arrives a part at a time, and only its first part clears the earlier notes.
  pub readonly is_in_list: Bool = false,
  // An option is always highlighted, but after an entry it's no longer a choice of hers.
  wants_highlighted: Bool = true,
}

pub fn Progress.new() -> Progress { Progress {} }

pub fn Progress.follow(edit self, happened: FieldEvent) {
  match happened {
    :typed(text) => @text = text
    :rewritten(text) => (@text, @wants_highlighted) = (text, false)
    :moved => @wants_highlighted = true
    :opened => if not @enter_picks() { @wants_highlighted = true }

    // A list starts with its first entry. It ends on Enter, or once she has left the field, which
    // shows when she comes back to it empty. If it has text, she's only correcting an activity.
    :entered => @is_in_list = true
    :pressed_enter => @is_in_list = false
    :focused => if @text.is_empty() { @is_in_list = false }
  }
}

// If it doesn't, Enter only ends her list.
pub fn Progress.enter_picks(self) -> Bool {
  @wants_highlighted or not unicode.trim(@text).is_empty()
}

pub data Refused { words: Text, refusal: Refusal }

// It holds only the differences, since another tab may have added activities that she can't see
// yet.
pub data Change { added: List<Activity>, removed: List<Activity>, refused: List<Refused> }

// The field was showing `shown`. She has left `kept` of those in it, and has entered `entries`.
pub fn change_for(shown: [Activity], kept: [Activity], entries: [Text]) -> Change {
  var counted = List<Activity>(), refused = List<Refused>()
  for words in entries {
    activity = activities.read(words) catch refusal {
      refused.push(Refused { words, refusal })
      continue
    }

    counted.push(activity)
  }

  // An activity stays if her correction to it is refused.
  removed = shown.filter(it => refused.is_empty() and not kept.has(it) and not counted.has(it))
  Change { added: counted.filter(it => not shown.has(it)), removed, refused }
}

pub fn Change.apply(self, edit stop: Stop) {
  stop.activities.retain(it => not @removed.has(it))
  for activity in @added { stop.add_activity(activity) }
}
