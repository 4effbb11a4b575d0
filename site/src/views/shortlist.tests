import test_tabs { css, open_tab }

with test_tabs

test "the example's shortlist has each policy's price, losses and payouts" {
  tab = open_tab("/")
  expect tab.texts(css("#shortlist .policy b")) == [
    "Heron Classic", "Magpie Gadget", "Kestrel Adventure", "Tern Pole to Pole", "Condor Complete",
  ]
  expect tab.texts(css("#shortlist .price")) == ["$76", "$88", "$118", "$164", "$237"]
  expect tab.texts(css("#shortlist .worst")) == ["$2,315", "$2,200", "$1,450", "$965", "$350"]

  // Heron pays $1,500 for the valuables and $400 for the wallet, less $100. In the suitcase, the
  // laptop is excluded, which leaves $336 and $288, less $100. The crash loses $450 of dental care
  // and a $100 deductible.
  expect tab.texts(css("#shortlist .loss"))[..3] == ["$2,315", "$1,776", "$550"]
  expect tab.texts(css("#shortlist .paid"))[..3] == ["pays $1,800", "pays $524", "pays $11,950"]
}

test "the shortlist sorts by the worst loss" {
  tab = open_tab("/")
  tab.click(css("#shortlist th button", text: "Worst loss"))
  expect tab.texts(css("#shortlist .worst")) == ["$350", "$965", "$1,450", "$2,200", "$2,315"]
}

test "the green part of a bar is what the policy pays" {
  tab = open_tab("/")

  // Heron pays $11,950 of the $12,500 crash.
  crash = css("#shortlist tr:has([aria-label='Compare Heron Classic']) td:last-child .meter div")
  expect tab.attribute(crash, "style") == "width: 95.6%;"
}
