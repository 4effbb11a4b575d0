// The plan that a first visit opens with, so that there's something to look at and play with.
import time { Date }
import ./plan { Belonging, Bill, Mishap, Plan }
import ./trip { Departure, Stop, Trip }

// The trip leaves on the next March 19 and lasts 16 days. That makes it one day too long for the
// card's cover, and takes it just past the end of the winter policy's season.
pub fn example_plan(today: Date) -> Plan {
  next = if (today.month, today.day) < (3, 19) { today.year } else { today.year + 1 }
  year = next.clamp(2000, 2999)  // A device's clock can be wrong by decades.
  stops: List<Stop> = [
    Stop { id: 1, place: :japan, nights: 7, activities: [:skiing] },
    Stop { id: 2, place: :indonesia, nights: 8, activities: [:diving, :hiking] },
  ]

  Plan { trip: Trip { departure: Date { year, month: 3, day: 19 }, stops }, belongings, mishaps }
}

const belongings: List<Belonging> = [
  Belonging { id: 3, name: "Camera", category: :cameras, cost: 1800, age: 2 },
  Belonging { id: 4, name: "Zoom lens", category: :cameras, cost: 950, age: 1 },
  Belonging { id: 5, name: "Phone", category: :electronics, cost: 900, age: 1 },
  Belonging { id: 6, name: "Laptop", category: :electronics, cost: 1400, age: 3 },
  Belonging { id: 7, name: "Cash", category: :cash, cost: 300 },
  Belonging { id: 8, name: "Passport", category: :documents, cost: 165 },
  Belonging { id: 9, name: "Ski jacket", category: :clothing, cost: 420, age: 2 },
  Belonging { id: 10, name: "Dive computer", category: :sports_gear, cost: 480, age: 4 },
]

const mishaps: List<Mishap> = [
  Mishap { id: 11, title: "Daypack snatched", cause: :theft, belonging_ids: [3, 4, 5, 7, 8] },
  Mishap { id: 12, title: "Suitcase lost", cause: :airline, belonging_ids: [6, 9, 10] },
  Mishap {
    id: 13,
    title: "Ski crash",
    cause: :accident,
    bills: [
      Bill { category: :hospital, cost: 6800 },
      Bill { category: :dental, cost: 1200 },
      Bill { category: :rescue, cost: 4500 },
    ],
  },
]
