// What the slow filter reads when there's no pulse.
//
// The detector's leakage current makes the voltage ramp between steps, and the ramp adds the same
// amount to every measurement. A reset moves the voltage but doesn't change its slope, so the
// baseline carries straight on through one.

import ./settings { ReadingCount }

// The plain mean of the first `length` readings, and after that a running mean in which each new
// reading has a weight of one in `length`.
pub type Baseline { length: ReadingCount, readings_needed: Size, total: Int = 0 }
  claim @readings_needed <= @length
  claim (@length - @readings_needed) * i32.min_value() <= @total
  claim @total <= (@length - @readings_needed) * i32.max_value()

// The same in exact arithmetic, for the proofs.
pub spec data Mean { length: ReadingCount, count: Int = 0, total: Int = 0 }

pub spec fn Mean.is_known(self) -> Bool { @count >= @length }
pub spec fn Mean.level(self) -> Int { @total.floor_div(@length) }

pub spec fn Mean.plus(self, reading: Int) -> Mean {
  if @is_known() { return Mean { ..self, total: @total + reading - @level() } }
  Mean { ..self, count: @count + 1, total: @total + reading }
}

// The mean after the same reading has been added `times` times.
pub spec fn Mean.plus_many(self, reading: Int, times: Int) -> Mean {
  decreases times
  claim result.length == @length and if @is_known() { result.is_known() }

  if times <= 0 { self } else { @plus_many(reading, times - 1).plus(reading) }
}

// How far the level is from a reading, in steps of one part in `length`.
pub spec fn Mean.error(self, reading: Int) -> Int {
  claim if result == 0 { @level() == reading }
  claim (@level() - reading).abs() == result.ceil_div(@length)

  max(0, max(reading * @length - @total, @total - (reading * @length + @length - 1)))
}

pub spec fn Baseline.mean(self) -> Mean {
  Mean { length: @length, count: @length - @readings_needed, total: @total }
}

// **On a steady ramp, the first level is exact, and it stays so.**
pub proof fn steady_readings_give_their_level(length: ReadingCount, reading: Int, times: Int) {
  require times >= 0
  claim Mean { length }.plus_many(reading, times)
    == Mean { length, count: min(times, length), total: min(times, length) * reading }
  claim if times >= length { Mean { length }.plus_many(reading, times).level() == reading }
}

// **When the ramp changes, each `length` readings at least halve the error.**
pub proof fn error_is_halved(mean: Mean, reading: Int, times: Int) {
  require mean.is_known(), times >= mean.length
  claim 2 * mean.plus_many(reading, times).error(reading) <= mean.error(reading)

  error_falls(mean, reading, times)
}

// A reading takes a share of one in `length` off the error. While at least half of the error is
// left, that's at least half as much as the first reading took.
proof fn error_falls(mean: Mean, reading: Int, times: Int) {
  require mean.is_known(), times >= 0

  spec (first, left) = (mean.error(reading), mean.plus_many(reading, times).error(reading))
  claim 2 * left <= first or 2 * mean.length * (first - left) >= times * first

  decreases times

  if times > 0 {
    error_falls(mean, reading, times - 1)
    error_falls_once(mean.plus_many(reading, times - 1), reading)
  }
}

proof fn error_falls_once(mean: Mean, reading: Int) {
  require mean.is_known()

  spec (before, after) = (mean.error(reading), mean.plus(reading).error(reading))
  claim after <= before and mean.length * (before - after) >= before
}

pub fn Baseline.new(length: ReadingCount) -> Baseline {
  claim result.mean() == Mean { length }

  Baseline { length, readings_needed: length }
}

// Returns none until enough readings have been added.
pub fn Baseline.level(self) -> i32? {
  claim (result is not none) == @mean().is_known()
  claim if result is some(level) { level == @mean().level() }

  if @readings_needed > 0 { none } else { i32(@total.floor_div(@length)) }
}

pub fn Baseline.add(edit self, reading: i32) {
  claim @mean() == (old self).mean().plus(reading)

  // Taking off the rounded level leaves the remainder in the total, so rounding adds no bias.
  if @level() is some(level) {
    @total += Int(reading) - level
  } else {
    @total += reading
    @readings_needed -= 1
  }
}
