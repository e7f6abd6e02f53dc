// Resets and clipped samples, and the pulses and time that they spoil.

import ../src/fixtures { quick_start, typical }
import ../src/settings { Settings }
import ../src/spectrum { Rejected }
import ./helpers { count, count_to_end, energies, even_step, first_usable, staircase }

// A drop on sample 100 is marked until 104, so the voltage has settled by 110.
const reset = (100, -5000)

// The voltage falls steadily for 40 samples. At 25 counts a sample, it only just makes a reset.
fn slow_reset(at: Int, per_sample: Int) -> List<(Int, Int)> { even_step(at, -40 * per_sample, 40) }

test "the baseline carries on through a reset" {
  spectrum = count(staircase(200, [(85, 300), reset, (123, 400)], slope: 4))
  expect spectrum.detected == 2 and energies(spectrum) == [300, 400]
}

test "a pulse just before or just after a reset is rejected" {
  spectrum = count(staircase(200, [reset, (each(86, 88, 99, 105, 122), 300)]))
  expect spectrum.detected == 1 and spectrum.rejected == Rejected { reset: 1 }
}

test "a reset and its recovery are unusable" {
  expect count(staircase(200, [reset])).unusable_samples == first_usable + 10 + 27
}

test "ringing after a reset is blamed on the reset" {
  spectrum = count(staircase(200, [reset, (106, 80), (108, -80), (114, 30)]))
  expect spectrum.detected == 2 and spectrum.rejected == Rejected { reset: 2 }
}

test "a pulse is rejected if a slow reset begins on any sample that would measure it" {
  steps = slow_reset(each(1011..=1043), each(25, 26, 30, 31)) + [(1000, 1000)]
  spectrum = count(staircase(1200, steps), quick_start)
  expect spectrum.detected == 1 and spectrum.rejected == Rejected { reset: 1 }
}

test "a slow reset never moves a pulse into another bin, or spoils the baseline" {
  // With one reading in the baseline, any that the reset spoiled would show in the last pulse.
  at = each(1011..1170)
  samples = staircase(at + 260, slow_reset(at, 25) + [(1000, 1000), (at + 180, 1000)])
  spectrum = count(samples, Settings { ..typical, baseline_readings: 1 })
  expect energies(spectrum) == if at < 1045 { [500] } else { [500, 500] }
}

// README.md gives both of these limits, under "What it can't see".
test "a fall isn't a reset if it's below the threshold, or while a small X-ray hides it" {
  too_slow = slow_reset(1042, 24) + [(1000, 1000)]
  expect energies(count(staircase(1200, too_slow), quick_start)) == [499]

  hidden = slow_reset(1042, 26) + [(1000, 1000), (1048, 100)]
  expect energies(count(staircase(1200, hidden), quick_start)) == [499]

  // A threshold that's well below the fall catches both.
  cautious = Settings { ..quick_start, reset_threshold: 100 }
  expect count(staircase(1200, each(too_slow, hidden)), cautious).rejected == Rejected { reset: 1 }
}

test "a fall that isn't a reset enters the baseline, and makes later pulses read high" {
  samples = staircase(1400, slow_reset(1000, 24) + [(1200, 1000)])
  expect energies(count(samples, quick_start))[0] > 500
  expect energies(count(samples, Settings { ..quick_start, reset_threshold: 100 })) == [500]
}

test "a step that's cut short by the digitizer's range is rejected" {
  spectrum = count(staircase(200, [(0, 29_800), (100, 200)]))
  expect spectrum.detected == 1 and spectrum.rejected == Rejected { clipped: 1 }
}

test "time at either end of the digitizer's range is unusable" {
  expect count(List.filled(200, each(i16(-30_000), 30_000))).usable_samples == 0
  expect count(List.filled(200, each(i16(-29_999), 29_999))).usable_samples == 200 - first_usable
}

test "a pulse after both a reset and clipping is blamed on the later of them" {
  clips_first = staircase(200, [(0, 29_990), (95, 10), reset, (115, 300)])
  expect count(clips_first).rejected == Rejected { reset: 1 }

  clips_last = staircase(200, [(0, -25_000), reset, (115, 300)])
  expect count(clips_last).rejected == Rejected { clipped: 1 }
}

test "a sample that's both part of a reset and clipped counts as a reset" {
  (reset_threshold, rejected) =
    each((200, Rejected { reset: 1 }), (65_535, Rejected { clipped: 1 }))
  samples = staircase(20_221, [(20_000, 301), (20_020, -301 - 32_768)])
  spectrum = count_to_end(samples, Settings { ..typical, reset_threshold })
  expect spectrum.detected == 1 and spectrum.rejected == rejected
  expect spectrum.usable_samples == 6752 and spectrum.unusable_samples == 13_469
}
