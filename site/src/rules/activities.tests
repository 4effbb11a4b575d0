test "words that fit no listed activity are her own, as she spelled them" {
  expect read("\u{a0} Sky  Diving\t") == :own("Sky  Diving")
  expect read("cave diving") == :own("cave diving") and read("滑翔") == :own("滑翔")
}

test "words that fit one listed activity name it, and those that fit several are refused" {
  for activity in listed { expect read(activity.label()) == activity }
  expect read("SCUBA") == :diving and read("rafting\u{a0}") == :rafting
  expect read("ing") fails Refusal.fits_several
}

test "the limit is in characters, and leaves out the spaces at either end" {
  letter = each("W", "ж")
  expect read(" {letter.repeat(40)} ") == :own(letter.repeat(40))
  expect read(letter.repeat(41)) fails Refusal.too_long
}

test "text with no letter is refused" {
  expect read(each("", " ", "?", ".", "-", "42", "🪂")) fails Refusal.no_letter
}

test "capitals don't make another activity, in any alphabet" {
  expect Activity.own("Fußball").is_same_as(:own("FUSSBALL"))
  expect Activity.own("Дайвинг").is_same_as(:own("дайвинг"))
  expect not Activity.own("caving").is_same_as(:own("carving"))
}
