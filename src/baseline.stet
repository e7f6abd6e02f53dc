// What the slow filter reads when there's no pulse.
//
// The detector's leakage current makes the voltage ramp between steps, and the ramp adds the same
// amount to every measurement. A reset moves the voltage but doesn't change its slope, so the
// baseline carries straight on through one.

import ./settings { ReadingCount }

// The plain mean of the first `length` readings, and after that a running mean in which each new
// reading has a weight of one in `length`.
pub type Baseline { length: ReadingCount, readings_needed: Size, total: Int = 0 }
  claim @readings_needed <= @length
  claim (@length - @readings_needed) * i32.min_value() <= @total
  claim @total <= (@length - @readings_needed) * i32.max_value()

pub fn Baseline.new(length: ReadingCount) -> Baseline {
  Baseline { length, readings_needed: length }
}

// Returns none until enough readings have been added.
pub fn Baseline.level(self) -> i32? {
  if @readings_needed > 0 { none } else { i32(@total.floor_div(@length)) }
}

pub fn Baseline.add(edit self, reading: i32) {
  // Taking off the rounded level leaves the remainder in the total, so rounding adds no bias.
  if @level() is some(level) {
    @total += Int(reading) - level
  } else {
    @total += reading
    @readings_needed -= 1
  }
}
