import time { Date }
import ./example { example_plan }
import ./plan { Bill }

const unticked = example_plan(Date { year: 2027, month: 1, day: 1 })

fn mishap_of(id: Int, belonging_ids: List<Int>) -> Mishap {
  bills: List<Bill> = [Bill { category: :tickets, cost: 50 }]
  Mishap { id, title: "Mishap {id}", cause: :theft, belonging_ids, bills }
}

test "it takes two ticked mishaps, and they happen in the list's order" {
  for ticked_ids in [List<Int>(), [12], [12, 12], [12, 99]] {
    expect incidents_in(Plan { ..unticked, ticked_ids }).is_empty()
  }

  expect incidents_in(Plan { ..unticked, ticked_ids: [13, 11] }).map(it => it.mishap.title)
    == ["Daypack snatched", "Ski crash"]
}

test "a belonging is lost in the first ticked mishap that has it, and bills always count" {
  mishaps: List<Mishap> = [
    mishap_of(20, [3, 4, 5]),
    mishap_of(21, [3, 3]),
    mishap_of(22, [4, 3]),
    mishap_of(23, [5, 4, 3]),
  ]

  incidents = incidents_in(Plan { ..unticked, mishaps, ticked_ids: [21, 22, 23] })
  expect incidents.map(it => it.losses.map(loss => loss.name).join(", "))
    == ["Camera, New tickets", "Zoom lens, New tickets", "Phone, New tickets"]
  expect incidents.map(it => it.gone.map(gone => "{gone.name} in {gone.taken_by.id}").join(", "))
    == ["", "Camera in 21", "Camera in 21, Zoom lens in 22"]
}
