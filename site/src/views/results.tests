import test_tabs { css, open_tab }

with test_tabs

test "the summary names the cheapest policy that she could bear" {
  tab = open_tab("/")
  expect tab.texts(css(".answer")) == [
    "Heron Classic is the cheapest you could bear, at $76. Your worst mishap would leave you $2,315 out of pocket.",
  ]
  expect tab.texts(css(".funnel b")) == ["12", "8", "5"]
}
