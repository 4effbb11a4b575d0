import test_tabs { BrowserTab, css, open_tab }
import ../helpers { add_idea, enter, open_mishaps, set_bearable, shortlisted, tick, ticked }

with test_tabs

test "the example's shortlist has each policy's price, losses and payouts" {
  tab = open_tab("/")
  expect tab.texts(css("#shortlist .policy b")) == [
    "Heron Classic", "Magpie Gadget", "Kestrel Adventure", "Tern Pole to Pole", "Condor Complete",
  ]
  expect tab.texts(css("#shortlist .price")) == ["$76", "$88", "$118", "$164", "$237"]
  expect tab.texts(css("#shortlist .worst")) == ["$2,315", "$2,200", "$1,450", "$965", "$350"]

  // Heron pays $1,500 for the valuables and $400 for the wallet, less $100. In the suitcase, the
  // laptop is excluded, which leaves $336 and $288, less $100. The crash loses $450 of dental care
  // and a $100 deductible.
  expect tab.texts(css("#shortlist .loss"))[..3] == ["$2,315", "$1,776", "$550"]
  expect tab.texts(css("#shortlist .paid"))[..3] == ["pays $1,800", "pays $524", "pays $11,950"]
}

test "the shortlist sorts by the worst loss" {
  tab = open_tab("/")
  tab.click(css("#shortlist th button", text: "Worst loss"))
  expect tab.texts(css("#shortlist .worst")) == ["$350", "$965", "$1,450", "$2,200", "$2,315"]
}

test "the green part of a bar is what the policy pays" {
  tab = open_tab("/")

  // Heron pays $11,950 of the $12,500 crash.
  crash = css("#shortlist tr:has([aria-label='Compare Heron Classic']) td:last-child .meter div")
  expect tab.attribute(crash, "style") == "width: 95.6%;"
}

test "one tick changes nothing, and two give the bad trip a column that outlasts a reload" {
  tab = open_mishaps()
  before = tab.texts(css("main"))
  tick(tab, ["Daypack snatched"])
  expect tab.texts(css("main")) == before

  tick(tab, ["Suitcase lost"])
  if each(false, true) { tab.reload() }
  expect shortlisted(tab) == ["Magpie Gadget", "Condor Complete"]
  expect tab.texts(css("#shortlist th"))[3] == "Bad trip"
  expect tab.texts(css("#shortlist td:nth-child(4) :is(.loss, .paid)"))
    == ["$1,990", "pays $4,425", "$465", "pays $5,950"]
  expect tab.texts(css("#shortlist .worst")) == ["$2,200", "$465"]
  expect tab.texts(css(".answer")) == [
    "Magpie Gadget is the cheapest you could bear, at $88. Your worst mishap would leave you $2,200 out of pocket.",
  ]
}

test "removing one of two ticked mishaps ends the bad trip, and Undo brings it back" {
  tab = open_mishaps()
  add_idea(tab, "Pickpocketed")
  tick(tab, ["Pickpocketed", "Daypack snatched"])
  tab.click("Remove Daypack snatched")
  expect not tab.has_text(css("main"), "Bad trip")
  tab.click("Undo")
  expect ticked(tab) == ["Daypack snatched", "Pickpocketed"]
  expect tab.has_text(css("main"), "Bad trip")
  expect tab.texts(css("#shortlist td:nth-child(4) .loss"))[0] == "$2,315"
}

test "a mishap that she calls Bad trip isn't taken for the bad trip" {
  tab = open_mishaps()
  tab.click("Edit Ski crash")
  enter(tab, "Name", "Bad trip")
  tick(tab, ["Daypack snatched", "Suitcase lost"])
  set_bearable(tab, "5000")
  expect tab.texts(css(".legend .dot")) == ["1", "2", "3", "T"]
  expect tab.count(css("#line-by-line [role=tab]")) == 4
  expect tab.texts(css("#shortlist tr:has([aria-label='Compare Heron Classic']) .loss"))
    == ["$4,091", "$2,315", "$1,776", "$550"]
}

fn open_skiing(nights: Int) -> BrowserTab {
  tab = open_tab("/")
  tab.click("Remove stop 2")
  enter(tab, "Leave home", "2027-02-01")
  enter(tab, "Nights at stop 1", "{nights}")
  tab
}

test "at the same price the smaller worst loss comes first, and with no losses the catalog's first" {
  tab = open_skiing(3)
  expect tab.texts(css(".answer")) == [
    "Ptarmigan Winter is the cheapest you could bear, at $37. Your worst mishap would leave you $975 out of pocket.",
  ]
  expect shortlisted(tab) == [
    "Ptarmigan Winter", "Heron Classic", "Magpie Gadget", "Kestrel Adventure", "Tern Pole to Pole",
    "Condor Complete",
  ]
  expect tab.texts(css(".chart .name b")).join(", ").contains("Ptarmigan Winter, Heron Classic")
  expect tab.texts(css(".summaries h3")) == shortlisted(tab)[..3]

  tab.click("Mishaps")
  for title in ["Daypack snatched", "Suitcase lost", "Ski crash"] { tab.click("Remove {title}") }
  expect shortlisted(tab).join(", ").contains("Heron Classic, Ptarmigan Winter")
}

test "a tie in price follows her own mishaps" {
  tab = open_skiing(39)
  rows = css("#shortlist :is(.policy b, .price, .worst)")
  expect tab.texts(rows)[..2] == ["Heron Classic", "$154"]
  expect tab.texts(rows)[3..9]
    == ["Ptarmigan Winter", "$172", "$975", "Magpie Gadget", "$172", "$2,200"]

  for target in ["Mishaps", "Edit Daypack snatched"] { tab.click(target) }
  tab.type("What happened", "Stolen while left unattended")
  tab.click("Save")
  set_bearable(tab, "5000")
  expect tab.texts(rows)
    .join(" ")
    .contains("Magpie Gadget $172 $2,200 Ptarmigan Winter $172 $4,115")
}
