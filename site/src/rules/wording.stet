// A policy's clauses in plain words.
import ./categories { Scope }
import ./cover { Cover, Reason }
import ./line { Clause }
import ./money { brief }
import ./terms { Cause, Exclusion }

table circumstance(cause: Cause) -> Str {
  :theft         => "if stolen"
  :unattended    => "if left unattended"
  :airline       => "in checked bags"
  :accident      => "after an accident"
  :illness       => "for a new illness"
  :old_condition => "for a condition you already had"
  :weather       => "in bad weather"
  :strike        => "in a strike"
}

pub fn exclusion_text(exclusion: Exclusion) -> Text {
  what = exclusion.scope.label().lower_ascii()
  cause = exclusion.cause else return "No cover for {what}"
  "No cover for {what} {circumstance(cause)}"
}

// It's short, to fit under a figure whose row already says what the clause applies to.
pub fn clause_text(clause: Clause) -> Text {
  match clause {
    :exclusion(exclusion) => exclusion_text(exclusion)
    :depreciation(percent) => "{percent}% off for age"
    :item_cap(cap) => "capped at {brief(cap.amount)} each"
    :limit(limit) => "capped at {brief(limit.amount)}"
    :deductible(deductible) => "{brief(deductible.amount)} a claim"
  }
}

pub fn reason_text(reason: Reason, cover: Cover) -> Text {
  match reason {
    :too_long => "Stops after day {cover.max_days}"
    :out_of_season => "Out of season"
    :place(place) => "{place.label} isn't covered"
    :activity(activity) => "{activity.label} isn't covered"
  }
}
