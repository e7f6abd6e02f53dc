// Makes samples, counts them and reads the result, for the tests of a counter.

import ../xray { Counter }
import ../src/fixtures { small }
import ../src/settings { Settings }
import ../src/spectrum { Spectrum }

// With the `small` settings, the first 5 samples fill the fast filter, 5 more are for recovery, and
// the first quiet one comes 27 later. The baseline is read on samples 49 and 62.
pub const first_usable = 63

// A ramp with a step of the given height at each given time.
pub fn staircase(size: Size, steps: [(Int, Int)], slope: Int = 0) -> List<i16> {
  List.filled_by(
    size,
    time => i16(
      slope * time + steps.sum(((at, height)) => {
        if at <= time { height } else { 0 }
      })
    ),
  )
}

// A step that rises in equal parts, on `rise_time` samples from `at`.
pub fn even_step(at: Int, height: Int, rise_time: Int) -> List<(Int, Int)> {
  List.filled_by(rise_time, k => (at + k, height / rise_time))
}

// Pushes the samples and drains once. The stream isn't ended, so a last pulse may still be waiting.
pub fn count(samples: [i16], settings: Settings = small) -> Spectrum {
  var counter = Counter.new(settings)
  counter.push(samples)
  counter.drain()
}

// Counts the samples as a whole stream, in one drain.
pub fn count_to_end(samples: [i16], settings: Settings) -> Spectrum {
  var counter = Counter.new(settings)
  counter.push(samples)
  counter.end_stream()
  counter.drain()
}

pub fn added(drains: [Spectrum]) -> Spectrum {
  var total = drains[0]
  for drain in drains[1..] { total = total.plus(drain) }
  total
}

// The bin of each pulse in the histogram, lowest first.
pub fn energies(spectrum: Spectrum) -> List<Int> {
  var all = List<Int>()
  for bin, pulses in spectrum.bins { all.grow_by(pulses, bin) }
  all
}
