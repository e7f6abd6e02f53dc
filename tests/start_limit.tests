// The start limit, and the pulses and time that it gives up.

import ../xray { Counter }
import ../src/fixtures { typical }
import ../src/settings { Polarity, Settings }
import ../src/spectrum { Rejected, Spectrum }
import ./helpers { added, count, count_to_end, energies, staircase }

// README.md's settings, with a start limit.
fn limited(start_limit: i16? = 1000) -> Settings { Settings { ..typical, start_limit } }

// The voltage is flat until the baseline is known, and then takes a step of 301 counts, which is
// bin 150. Any other steps are timed from that one.
fn step_from(voltage: Int, others: [(Int, Int)] = []) -> List<i16> {
  steps = others.map(((after, height)) => (20_000 + after, height)) + [(0, voltage), (20_000, 301)]
  staircase((steps.map(step => step.0).max() else 0) + 1000, steps)
}

// Five steps from 398, a reset to there, and a sixth step.
fn six_steps() -> List<i16> {
  step_from(398, [(1000, 301), (2000, 301), (3000, 301), (4000, 301), (5000, -1505), (6000, 301)])
}

test "there's no start limit if it's left out" {
  expect energies(count(step_from(each(1000, 1001, 32_000)), typical)) == [150]
}

test "a step from the start limit is measured, and one from past it isn't" {
  limit = each(i16(1000), 0, -1000)
  expect energies(count(step_from(limit), limited(limit))) == [150]

  past = count(step_from(limit + 1), limited(limit))
  expect past.detected == 1 and past.rejected == Rejected { past_limit: 1 } and energies(past) == []
}

test "the starting voltage is just one sample" {
  before = each(7, 8, 9)
  spectrum = count(step_from(1000, [(-before, 1), (1 - before, -1)]), limited())
  expect spectrum.rejected == Rejected { past_limit: Int(before == 8) }
  expect energies(spectrum) == if before == 8 { [] } else { [150] }
}

test "steps are rejected from the start limit until the next reset, with either polarity" {
  rising = count(six_steps(), limited())
  expect energies(rising) == [150, 150, 150, 150] and rising.rejected == Rejected { past_limit: 2 }

  falling = Settings { ..limited(-1000), polarity: :falling }
  expect count(six_steps().map(sample => -sample), falling) == rising
}

test "a start limit at an end of the range rejects no step, or all of them" {
  (top, bottom) = (i16(32_767), i16(-32_768))
  (polarity, far, near) = each((Polarity.rising, top, bottom), (Polarity.falling, bottom, top))
  samples = six_steps().map(sample => if polarity is :rising { sample } else { -sample })

  open = count(samples, Settings { ..limited(far), polarity })
  expect energies(open) == List.filled(6, 150) and open == count(six_steps(), typical)
  expect count(samples, Settings { ..limited(near), polarity }).rejected
    == Rejected { past_limit: 6 }
}

test "the start limit is blamed before an energy that's out of range" {
  large = [(0, 5000 - 301)]
  expect count(step_from(1000, large), limited()).rejected == Rejected { above_range: 1 }
  expect count(step_from(1001, large), limited()).rejected == Rejected { past_limit: 1 }

  // The voltage ends up below where it started, in falls that are too small to be resets.
  sunk = [(2, -150), (14, -150), (26, -150), (38, -150)]
  expect count(step_from(1000, sunk), limited()).rejected == Rejected { below_range: 1 }
  expect count(step_from(1001, sunk), limited()).rejected == Rejected { past_limit: 1 }
}

test "a pulse that's past the start limit keeps any other reason for rejection" {
  expect count(step_from(1001, [(20, -1302)]), limited()).rejected == Rejected { reset: 1 }
  expect count(step_from(1001)[19_500..], limited()).rejected == Rejected { warm_up: 1 }
  expect count(step_from(900, [(30, 301)]), limited()).rejected == Rejected { pile_up: 2 }
  expect count(step_from(32_466), limited()).rejected == Rejected { clipped: 1 }

  ended = count_to_end(step_from(1001)[..20_020], limited())
  expect ended.rejected == Rejected { cut_off: 1 }
}

test "the baseline is learned past the start limit" {
  samples = staircase(21_500, [(0, 1001), (20_000, -1001), (20_500, 301)])
  expect energies(count(samples, limited())) == [150]
}

test "time is unusable just where a pulse would have been past the start limit" {
  expect count(List.filled(20_000, i16(1001)), limited()).usable_samples == 0

  length = each(0, 1, 63, 5000)
  samples = staircase(26_000, [(0, 1000), (20_000, 1), (20_000 + length, -1)])
  expect count(samples, limited()).usable_samples == count(samples, typical).usable_samples - length
}

test "a start limit counts the same a sample at a time, and its drains add to those with none" {
  var counter = Counter.new(limited()), drains = List<Spectrum>()
  for at, sample in six_steps() {
    counter.push([sample])
    if (at + 1) % 1000 == 0 { drains.push(counter.drain()) }
  }

  single = count(six_steps(), limited())
  expect added(drains + [counter.drain()]) == single

  both = single.plus(count(six_steps(), typical))
  expect both.detected == 12
    and both.bins[150] == 10
    and both.rejected == Rejected { past_limit: 2 }
}
