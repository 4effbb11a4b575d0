import json
import random
import test_tabs { css, open_blank_tab, role }
import ../helpers { enter, open_example, open_mishaps, shortlisted, tick }
import ../rules/money { Usd }
import ../rules/plan { Bill, Mishap, Plan }

with test_tabs

const field = "Most you could lose, in dollars"

test "the chart has every policy that covers the trip, and marks those that are out" {
  tab = open_example()
  expect tab.texts(css(".chart .most b"))
    == ["$4,000", "$3,265", "$2,315", "$2,200", "$1,450", "$3,565", "$965", "$350"]
  expect tab.texts(css(".chart .out .name b"))
    == ["Sparrow Saver", "Swift Backpacker", "Albatross Platinum"]
}

test "dots, bars and the line are where the axis says" {
  tab = open_example()
  sparrow = ".chart li:first-child"
  expect tab.attribute(css("{sparrow} .dot", text: "3"), "data-tip") == "Ski crash: you lose $4,000"

  // $2,500 is the middle mark of nine, and $4,000 is three fifths of the way to the next.
  expect tab.attribute(css("{sparrow} .dot", text: "3"), "style") == "left: 57.5%; --lane: 2;"
  expect tab.attribute(css("{sparrow} .reach"), "style") == "width: 57.5%;"
  expect tab.attribute(css("{sparrow} .beyond"), "style") == "left: 50%;"
  expect tab.attribute(css(".axis span", text: "$2.5k"), "style") == "left: 50%;"
}

test "the slider and the field move together, and filter the shortlist" {
  tab = open_example()
  tab.type("Most you could lose", "30")
  expect tab.value(field) == "1,000"
  expect shortlisted(tab) == ["Tern Pole to Pole", "Condor Complete"]

  enter(tab, field, "1,450")
  expect tab.value("Most you could lose") == "33"
  expect shortlisted(tab) == ["Kestrel Adventure", "Tern Pole to Pole", "Condor Complete"]
  enter(tab, field, "1449.99")
  tab.reload()
  expect shortlisted(tab) == ["Tern Pole to Pole", "Condor Complete"]
}

test "an amount that makes no sense leaves the filter alone" {
  tab = open_example()
  enter(tab, field, each("-1", "", "plenty"))
  expect shortlisted(tab).size == 5
}

test "when nothing is bearable, the answer names the nearest" {
  tab = open_example()
  enter(tab, field, "100")
  expect shortlisted(tab).is_empty()
  expect tab.texts(css(".answer")) == [
    "No policy keeps your loss within $100. The nearest is Condor Complete, which could leave you $350 out of pocket.",
  ]
}

test "a row has the policy's price, and a dot for a mishap that isn't its worst" {
  tab = open_example()
  swift = ".chart li:nth-child(2)"
  expect tab.texts(css("{swift} .name small")) == ["$54"]

  // The crash leaves her $1,150, which is a tenth of the way from the fourth mark to the fifth.
  expect tab.attribute(css("{swift} .dot", text: "3"), "style") == "left: 38.75%; --lane: 0;"
  expect tab.texts(css(".legend .dot")) == ["1", "2", "3"]
  expect tab.has_text(css(".legend li:last-child"), "Ski crash")
}

test "the limit can have a dollar sign, and one that's refused gets a sentence" {
  tab = open_example()
  enter(tab, field, "$1,000")
  expect shortlisted(tab) == ["Tern Pole to Pole", "Condor Complete"]
  expect tab.value(field) == "1,000" and tab.texts(css("#bearable .input span")) == ["$"]

  enter(tab, field, "-5")
  expect tab.texts(role(:alert)) == ["Enter an amount of $0 or more, such as 2,500 or 99.50."]
  expect shortlisted(tab) == ["Tern Pole to Pole", "Condor Complete"]
}

test "the limit is shown with cents only when it has some" {
  tab = open_example()
  expect tab.value(field) == "2,500"
  for (typed, shown) in [("2500.00", "2,500"), ("1234.5", "1,234.50"), ("0", "0")] {
    enter(tab, field, typed)
    expect tab.value(field) == shown
  }
}

test "a refusal moves nothing, and goes once she sets a limit" {
  tab = open_example()
  tab.resize(each(390, 1280), 800)
  before = tab.bounding_box(css("#bearable")).height
  for (control, text) in [(field, "2500"), ("Most you could lose", "30")] {
    enter(tab, field, "plenty")
    expect tab.count(role(:alert)) == 1 and tab.value(field) == "2,500"
    expect tab.bounding_box(css("#bearable")).height == before
    enter(tab, control, text)
    expect tab.count(role(:alert)) == 0
  }
}

test "a ruled-out policy's losses can be read by keyboard alone" {
  tab = open_example()
  tab.focus(css(".chart button", text: "Albatross Platinum"))
  for key in ["tab", "enter"] { tab.press(key) }
  expect tab.texts(css(".losses :is(.title, dd)"))
    == ["Daypack snatched", "$3,565", "Suitcase lost", "$2,178", "Ski crash", "$1,150"]
  expect tab.attribute("Most you could lose", "aria-valuetext") == "$2,500"

  tab.press("space")
  expect tab.count(css(".losses")) == 0
}

test "a tap on a row's button or on its dots shows its losses" {
  tab = open_blank_tab()
  tab.add_touch_screen()
  tab.resize(390, 800)
  tab.visit("/")
  button = "Each loss with Sparrow Saver"
  tab.tap(each(Text(button), css(".chart li:first-child .dot", text: "2")))
  expect tab.texts(css(".losses dd")) == ["$3,865", "$2,154", "$4,000"]
  expect tab.attribute(button, "aria-expanded") == "true"
}

test "Magpie's dots for $667.50 and $651 can both be read" {
  tab = open_example()
  tab.resize(each(1280, 390), 800)
  dots = tab.bounding_boxes(css(".chart li:nth-child(4) .track .dot"))
  expect not dots[0].overlaps(dots[1])
}

// The chart is at its narrowest on a small phone, and just after each change of layout.
const widths: List<Int> = [320, 390, 705, 1088, 1280]

test "no dot touches another or leaves its row, for six losses that are equal, close or apart" {
  set_time_limit(3m)
  (least, spread) = each((40, 1), (1_000_000, 1), (300, 400), (1, 3000), (1, 60_000))
  var rng = random.new(spread)
  tab = open_example()
  mishaps = List.filled_by(6, i => {
    bill = Bill { category: :dental, cost: Usd.units((least + rng.below(spread)) * 100) }
    Mishap { id: 20 + i, title: "Mishap {i}", cause: :accident, bills: [bill] }
  })

  example = json.decode<Plan>(tab.stored(:unsent, "plan") else "")
  ticked_ids: List<Int> = each([], [20, 23])
  per_row = if ticked_ids.is_empty() { 6 } else { 7 }
  tab.store(:unsent, "plan", json.encode(Plan { ..example, mishaps, ticked_ids }))
  tab.reload()
  for width in widths {
    tab.resize(width, 800)
    tracks = tab.bounding_boxes(css(".track"))
    dots = tab.bounding_boxes(css(".track .dot"))
    expect dots.size == 8 * per_row
    for i, dot in dots {
      track = tracks[i / per_row]
      expect track.y <= dot.y and dot.y + dot.height <= track.y + track.height
      expect not dots[..i].any(other => other.overlaps(dot))
    }
  }
}

test "the bad trip has a mark of its own, and is listed with a row's losses" {
  tab = open_mishaps()
  tick(tab, ["Daypack snatched", "Suitcase lost"])
  tab.click("Each loss with Heron Classic")
  expect tab.texts(css(".losses :is(.title, dd)")) == [
    "Daypack snatched", "$2,315", "Suitcase lost", "$1,776", "Ski crash", "$550", "Bad trip",
    "$4,091",
  ]
  expect tab.texts(css(".legend .dot")) == ["1", "2", "3", "T"]

  // Tern's $3,265 is 30.6% of the way from the middle mark to the next.
  mark = css(".chart li:nth-child(7) .bad-trip")
  expect tab.attribute(mark, "data-tip") == "Bad trip: you lose $3,265"
  expect tab.attribute(mark, "style") == "left: 53.825%; --lane: 0;"
}
