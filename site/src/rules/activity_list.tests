fn after(events: [FieldEvent]) -> Progress {
  var progress = Progress()
  for happened in events { progress.follow(happened) }
  progress
}

test "after an entry, Enter picks only once she types part of a name, moves or opens the list" {
  entry = FieldEvent.rewritten("")
  expect after([]).enter_picks() and not after([entry]).enter_picks()
  expect after([entry, each(FieldEvent.typed("s"), :moved, :opened)]).enter_picks()
  for idle in [FieldEvent.typed(" "), :focused, :pressed_enter] {
    expect not after([entry, idle]).enter_picks()
  }

  expect not after([entry, :typed("s"), :opened, :typed("")]).enter_picks()
}

test "a list lasts from its first entry until Enter, or until she comes back to an empty field" {
  expect not after([:typed("Golf")]).is_in_list
  expect after([:entered, :moved, :opened, :rewritten("Golf"), :focused]).is_in_list
  expect not after([:entered, each(FieldEvent.pressed_enter, :focused)]).is_in_list
}

test "a correction replaces an activity, unless it's refused or names the same one" {
  shown: List<Activity> = [:skiing, :own("Glof")]
  expect change_for(shown, [:skiing], ["Golf", "ski"])
    == Change { added: [:own("Golf")], removed: [:own("Glof")], refused: [] }
  expect change_for(shown, [:skiing], ["?"])
    == Change { added: [], removed: [], refused: [Refused { words: "?", refusal: :no_letter }] }
  expect change_for(shown, [:skiing], ["Glof "]) == Change { added: [], removed: [], refused: [] }
}
