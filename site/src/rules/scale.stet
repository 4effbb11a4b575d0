// The scale that the slider and the chart share. Its marks are evenly spaced, though the sums at
// them grow quickly, so that a lost phone and an airlift both fit.
import ./money { Amount }

pub const marks: List<Amount> = [0, 250, 500, 1000, 2500, 5000, 10_000, 25_000, 50_000]

const notches_per_mark = 10
pub const last_notch = (marks.size - 1) * notches_per_mark

// The sum at one of the slider's notches.
pub fn amount_at(notch: Int) -> Amount {
  require 0 <= notch <= last_notch

  low = marks[notch / notches_per_mark]
  high = marks.get(notch / notches_per_mark + 1) else return low
  low + (high - low).div(notches_per_mark, :down) * (notch % notches_per_mark)
}

// How far along the scale a sum is, as a percentage. Any sum past the last mark is at the end.
pub fn position_of(amount: Amount) -> F64 {
  above = marks.find_where(mark => mark > amount) else return 100.0
  low = marks[above - 1]
  (F64(above - 1) * 100.0 + money.percent_of(amount - low, marks[above] - low))
    / F64(marks.size - 1)
}

pub fn nearest_notch(amount: Amount) -> Int {
  (position_of(amount) * F64(last_notch) / 100.0).round().to_int_clamped(0, last_notch)
}

// Dots that are this many notches apart have a tenth of the scale between them, even after
// rounding. That's more than a dot's width on the narrowest chart.
const clear_notches = 9

spec fn are_clear(lanes: [Int], notches: [Int]) -> Bool {
  every later in 0..lanes.size {
    every earlier in 0..later {
      lanes[earlier] != lanes[later] or (notches[earlier] - notches[later]).abs() >= clear_notches
    }
  }
}

// A lane for the dot at each notch, counting from 0, so that none hides another.
pub fn lanes_for(notches: [Int]) -> List<Int> {
  claim result.size == notches.size and are_clear(result, notches)

  var lanes = List<Int>()
  for notch in notches {
    var taken = Set<Int>(), free = 0
    for i, lane in lanes {
      invariant every j in 0..i {
        taken.has(lanes[j]) or (notches[j] - notch).abs() >= clear_notches
      }

      if (notches[i] - notch).abs() < clear_notches { taken.add(lane) }
    }

    while taken.has(free) { free += 1 }
    lanes.push(free)
  }

  lanes
}

expect lanes_for([20, 20, 29, 28, 0]) == [0, 1, 0, 2, 0]
expect amount_at(0) == 0 and amount_at(31) == 1150 and amount_at(last_notch) == 50_000
expect position_of(0) == 0.0 and position_of(1750) == 43.75 and position_of(2_000_000) == 100.0

test "the slider stays on the notch that it's moved to" {
  for notch in 0..=last_notch { expect nearest_notch(amount_at(notch)) == notch }
}
