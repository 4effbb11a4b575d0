// Fields for money hold her own text, which is read by her device's decimal mark.
import browser
import ../rules/money { Amount }
import ../rules/typed

// `locale` would give the page's mark, and not her keypad's.
pub var decimal_mark = device_decimal_mark()

fn device_decimal_mark() -> Text {
  format = browser.NumberFormat(navigator.language) catch _ { return "." }
  format.format_to_parts(0.5).first_where(it => it.type == "decimal")?.value else "."
}

pub fn amount_in(text: Str) -> Amount? { typed.read_amount(text, @decimal_mark) }
