// A policy's clauses in plain words.
import ./categories { Scope }
import ./cover { Cover, Reason }
import ./line { Clause }
import ./money { brief }
import ./places { Region }
import ./terms { Cause, Count, Depreciation, Exclusion }

pub fn counted(name: Str, count: Count) -> Text {
  if count == 1 { name } else { "{name} × {count}" }
}

table circumstance(cause: Cause) -> Str {
  :theft         => "if stolen"
  :unattended    => "if left unattended"
  :airline       => "in checked bags"
  :accident      => "after an accident"
  :illness       => "for a new illness"
  :old_condition => "for a condition you already had"
  :weather       => "in bad weather"
  :strike        => "in a strike"
}

pub fn exclusion_text(exclusion: Exclusion) -> Text {
  cause = exclusion.cause else return "{exclusion.scope.label()}: never covered"
  "{exclusion.scope.label()}: not covered {circumstance(cause)}"
}

// It's short, to fit under a figure whose row already says what the clause applies to.
pub fn clause_text(clause: Clause) -> Text {
  match clause {
    :exclusion(exclusion) => exclusion_text(exclusion)
    :depreciation(percent) => "{percent}% off for age"
    :item_cap(cap) => "capped at {brief(cap.amount)} each"
    :limit(limit) if limit.used > 0 =>
      "{brief(limit.amount)} left of {brief(limit.amount + limit.used)}"
    :limit(limit) => "capped at {brief(limit.amount)}"
    :deductible(deductible) => "{brief(deductible.amount)} a claim"
  }
}

pub fn reason_text(reason: Reason, cover: Cover) -> Text {
  match reason {
    :too_long => "Stops after day {cover.max_days}"
    :out_of_season => "Out of season"
    :place(place) => "{place.label} isn't covered"
    :activity(activity) => "{activity.label()} isn't covered"
  }
}

pub fn depreciation_text(wear: Depreciation) -> Text {
  if wear.at_most == 0 { return "None. Your things are valued as new." }
  "Electronics and cameras lose {wear.gadgets}% a year. Clothes, sports gear and other things lose {wear.others}%. Nothing loses more than {wear.at_most}% in all."
}

pub fn activities_text(cover: Cover) -> Text {
  match cover.activities {
    :anything => "Any activity, even one that isn't on the list"
    :only(named) => named.map(it => it.label()).join(", ")
  }
}

pub fn places_text(cover: Cover) -> Text {
  left_out = Region.all.filter(it => not cover.regions.has(it)).map(it => Text(it.label))
    + cover.except_places.map(it => Text(it.label))
  if left_out.is_empty() { return "Anywhere" }
  if cover.regions.size == 1 and cover.except_places.is_empty() {
    return "Only {cover.regions[0].label}"
  }

  "Anywhere except {left_out.join(", ")}"
}
