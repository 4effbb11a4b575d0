// Reads the numbers that she types.
import unicode
import ./money { Amount, Cost, Usd }
import ./terms { Age, Count }

// Her cents may follow a period, or the decimal mark of her device, whose keypad may have no
// period.
pub fn read_amount(typed: Str, decimal_mark: Str) -> Amount? {
  trimmed = unicode.trim(typed)
  figures = with_ascii_digits(trimmed.strip_prefix("$") else trimmed)
  (whole, cents) = match figures.cut_text(decimal_mark) {
    (before, some(after)) if after.size <= 2 => (before, some(after))
    else => figures.cut('.')
  }

  // "1.000" could be a dollar or a thousand.
  if (cents else "").size > 2 or not has_sound_commas(whole) { return none }
  plain = whole.replace(",", "")
  Amount.of(try Usd.read(if cents is some(part) { "{plain}.{part}" } else { plain }))
}

pub fn read_cost(typed: Str, decimal_mark: Str) -> Cost? {
  Cost.of(try read_amount(typed, decimal_mark))
}

// Commas set off thousands, as in 1,000,000 or India's 10,00,000. In "1,00" one is a slip.
fn has_sound_commas(whole: Str) -> Bool {
  groups = whole.split(',').list()
  [first, .., last] = groups else return true
  whole.bytes.all(it => it.is_digit() or it == ',')
    and 1 <= first.size <= 3
    and not first.starts_with("0")
    and groups[1..].all(it => 2 <= it.size <= 3)
    and last.size == 3
}

// A thing with no age is new.
pub fn read_age(typed: Str) -> Age? {
  figures = with_ascii_digits(typed)
  if figures.is_empty() { 0 } else { Age.of(try figures.to_int()) }
}

pub fn read_count(typed: Str) -> Count? { Count.of(try with_ascii_digits(typed).to_int()) }

fn with_ascii_digits(typed: Str) -> Text {
  var figures = ""
  for c in unicode.trim(typed).chars {
    if unicode.digit_value(c) is some(digit) {
      figures.add("{digit}")
    } else {
      figures.push_char(c)
    }
  }

  figures
}
