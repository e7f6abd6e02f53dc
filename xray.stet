// Turns an X-ray detector's raw samples into an energy spectrum.

import ./src/filters { Filters, max_block }
import ./src/inspector { Inspector }
import ./src/settings { BadSetting, Plan, Settings }
import ./src/spectrum { Spectrum, max_count }

// Counts the X-rays in one detector's stream. Use it from one thread at a time.
pub type Counter { filters: Filters, inspector: Inspector }

// Fails if a setting is out of its range.
export fn Counter.new(settings: Settings) -> Counter fails BadSetting {
  plan = Plan.new(settings)
  Counter { filters: Filters.new(plan), inspector: Inspector.new(plan) }
}

// Processes the stream's next samples, of which there may be any number.
export fn Counter.push(edit self, samples: [i16]) {
  require samples.size <= max_count - @inspector.now, "a counter takes at most 2^62 samples"

  for first in 0..samples.size by max_block {
    @filters.load(samples[first..min(first + max_block, samples.size)])
    @inspector.scan(@filters)
  }
}

// Call this at the end of a run, and whenever the digitizer has dropped samples. A pulse that's
// still being measured is rejected as cut off. The next push starts a new stream, with the same
// baseline.
export fn Counter.end_stream(edit self) { @inspector.end_stream() }

// Returns what has been counted since the last drain, and starts again from zero. The stream isn't
// interrupted, and a pulse that's still being measured goes into the next drain.
export fn Counter.drain(edit self) -> Spectrum { @inspector.drain() }
