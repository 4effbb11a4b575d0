import ./money { brief, exact }

test "any amount reads back from how the page writes it" (amount: Amount) {
  for written in [brief(amount), exact(amount), "{amount}", "${amount}", " $ {amount} "] {
    expect read_amount(written, each(".", ",")) == amount
  }
}

test "an amount may have commas, cents and the digits of any script" {
  for (typed, amount) in [
    ("0", Usd.units(0)), (" 5 ", 5), ("5.", 5), (".5", 0.5), ("1,234.50", 1234.5),
    ("1,000,000", 1_000_000), ("1,00,000", 100_000), ("١٢٣", 123), ("１２", 12),
  ] {
    expect read_amount(typed, each(".", ",")) == amount
  }
}

test "text that's no amount, or could be two, is refused" {
  for typed in [
    "", ".", "-5", "lots", "1.000", "1.234", "1.234,50", "1,2,3", "0,500", ",500", "1234,567",
    "1 000", "1,0e3", "99999999999999999",
  ] {
    expect read_amount(typed, each(".", ",")) is none
  }
}

test "cents follow a comma only on a device that writes them so" {
  expect read_amount("12,50", ",") == 12.5 and read_amount("12,5", ",") == 12.5
  expect read_amount("12,50", ".") is none and read_amount("1,00", ".") is none
  expect read_amount("١٢٫٥", "٫") == 12.5
}

test "an age is whole years, or blank" {
  expect read_age(" ") == 0 and read_age("99") == 99 and read_age("٣") == 3
  expect read_age(each("3.5", "-1", "100", "old")) is none
}

test "a count is a whole number from 1 to 99" {
  expect read_count("1") == 1 and read_count(" 99 ") == 99 and read_count("١٢") == 12
  expect read_count(each("", "0", "-1", "100", "2.5", "1,0", "ten", "9".repeat(30))) is none
}
