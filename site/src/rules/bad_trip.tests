import time { Date }
import ./example { example_plan }
import ./plan { Bill }

const unticked = example_plan(Date { year: 2027, month: 1, day: 1 })

fn mishap_of(id: Int, belonging_ids: List<Int>) -> Mishap {
  bills: List<Bill> = [Bill { category: :tickets, cost: 50 }]
  Mishap { id, title: "Mishap {id}", cause: :theft, belonging_ids, bills }
}

test "it takes two ticked mishaps, and they happen in the list's order" {
  for ticked_ids in [List<Int>(), [12], [12, 12], [12, 99]] {
    expect incidents_in(Plan { ..unticked, ticked_ids }).is_empty()
  }

  expect incidents_in(Plan { ..unticked, ticked_ids: [13, 11] }).map(it => it.mishap.title)
    == ["Daypack snatched", "Ski crash"]
}

test "a belonging is lost in the first ticked mishap that has it, and bills always count" {
  mishaps: List<Mishap> = [
    mishap_of(20, [3, 4, 5]),
    mishap_of(21, [3, 3]),
    mishap_of(22, [4, 3]),
    mishap_of(23, [5, 4, 3]),
  ]

  incidents = incidents_in(Plan { ..unticked, mishaps, ticked_ids: [21, 22, 23] })
  expect incidents.map(it => it.losses.map(loss => loss.name).join(", "))
    == ["Camera, New tickets", "Zoom lens, New tickets", "Phone, New tickets"]
  expect incidents.map(it => it.gone.map(gone => "{gone.name} in {gone.taken_by.id}").join(", "))
    == ["", "Camera in 21", "Camera in 21, Zoom lens in 22"]
}

// Each mishap has the shirts, and a number of them unless that's none.
fn losing_shirts(count: Count, numbers: [Count?]) -> Plan {
  var plan = Plan { trip: unticked.trip }
  plan.belongings.push(Belonging { id: 1, name: "Shirt", category: :clothing, cost: 60, count })
  for id, number in numbers {
    var mishap = Mishap { id, title: "", cause: :theft, belonging_ids: [1] }
    if number is some(given) { mishap.lost_counts[1] = given }
    plan.mishaps.push(mishap)
    plan.ticked_ids.push(id)
  }

  plan
}

fn shirts_lost(numbers: [Count?]) -> List<Text> {
  incidents_in(losing_shirts(10, numbers)).map(incident => {
    lost = incident.losses.sum(it => it.count)
    "{lost}" + incident.gone.map(it => ", {it.count} gone in {it.taken_by.id}").join("")
  })
}

test "each mishap takes its number from what's left, and is told where the rest went if it's short" {
  expect shirts_lost([4, 6]) == ["4", "6"]
  expect shirts_lost([2, 3]) == ["2", "3"]
  expect shirts_lost([7, 6]) == ["7", "3, 7 gone in 0"]
  expect shirts_lost([4, none]) == ["4", "6, 4 gone in 0"]
  expect shirts_lost([none, 4]) == ["10", "0, 10 gone in 0"]
  expect shirts_lost([99, 1]) == ["10", "0, 10 gone in 0"]
  expect shirts_lost([4, 4, 4, 4])
    == ["4", "4", "2, 4 gone in 0, 4 gone in 1", "0, 4 gone in 0, 4 gone in 1, 2 gone in 2"]
}
