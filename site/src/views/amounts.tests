import test_tabs { css, open_tab, role }

with test_tabs

type Field = limit | belonging | bill

// Returns the amount that the page then has, and any sentence that it shows.
fn try_entry(field: Field, text: Str) -> (Text, List<Text>) {
  (steps, label, figure): (List<Text>, Text, Text) = match field {
    :limit => ([], "Most you could lose, in dollars", "")
    :belonging => (["Belongings", "Edit Camera"], "Cost to replace, in dollars", "li:first-child")
    :bill => (
      ["Mishaps", "Edit Ski crash", "Remove bill 3", "Remove bill 2"],
      "Amount of bill 1",
      "li:last-child",
    )
  }

  tab = open_tab("/")
  for step in steps { tab.click(step) }
  tab.type(label, text)
  tab.press("enter")
  amount = if field == :limit {
    tab.attribute("Most you could lose", "aria-valuetext") else ""
  } else {
    tab.texts(css(".entries {figure} .number"))[0]
  }

  (amount, tab.texts(role(:alert)))
}

test "every field for money takes a leading dollar sign" {
  expect try_entry(each(Field.all), each("$1,234.50", " $ 1234.5")) == ("$1,234.50", [])
}

test "every field for money says what to enter when it refuses an amount" {
  (field, amount, sentence) = each(
    (Field.limit, "$2,500", "Enter an amount of $0 or more, such as 2,500 or 99.50."),
    (Field.belonging, "$1,800", "Say what it would cost to replace, from $0.01 to $1,000,000."),
    (Field.bill, "$12,500", "Give each bill an amount from $0.01 to $1,000,000, or remove it."),
  )

  expect try_entry(field, each("", "$", "$$5", "-$5", "$-5", "1.234", "lots"))
    == (amount, [sentence])
}
