// What a counter's drains carry, and how they add up and are reported on.

import random
import ../xray { Counter }
import ../src/fixtures { small, typical }
import ../src/refusal { Refusal }
import ../src/regions { Line }
import ../src/report { report }
import ../src/settings { Settings }
import ../src/spectrum { Spectrum }
import ./helpers { added, count, count_to_end, energies, staircase }

// A stream with steps of three sizes and a reset after every 20, some of which pile up.
fn busy_stream() -> List<i16> {
  var rng = random.new(11), voltage = 0, steps = 0
  var samples = List<i16>()
  for _ in 0..60_500 {
    if rng.chance(0.004) {
      steps += 1
      voltage = if steps % 20 == 0 { 0 } else { voltage + 300 + 200 * rng.below(3) }
    }

    samples.push(i16(voltage + rng.between(-5, 5)))
  }

  samples
}

// Counts a stream, and drains after every `size` samples and at its end.
fn drains_of(samples: [i16], size: Int) -> List<Spectrum> {
  var counter = Counter.new(typical), drains = List<Spectrum>()
  for chunk in samples.chunks(size) {
    counter.push(chunk)
    if chunk.size == size { drains.push(counter.drain()) }
  }

  counter.end_stream()
  drains + [counter.drain()]
}

test "a pulse that's being measured during a drain goes into the next one" {
  samples = staircase(200, [(100, 300)])
  cut = each(100..115)
  var counter = Counter.new(small)
  counter.push(samples[..cut])
  first = counter.drain()
  counter.push(samples[cut..])
  second = counter.drain()

  expect first.detected == 0 and first.usable_samples + first.unusable_samples == cut
  expect second.detected == 1 and energies(second) == [300] and second.samples == 200 - cut
  expect counter.drain() == Spectrum {
    bins: List.filled(1000, 0),
    ev_per_bin: 1,
    pair_time: 7,
    threshold_micro_ev: 20_000_000,
    pile_up_time: 6,
  }
}

test "a drain carries over two pulses that are both being measured" {
  samples = staircase(200, [(100, 300), (113, 400)])
  var counter = Counter.new(small)
  counter.push(samples[..114])
  expect counter.drain().detected == 0
  counter.push(samples[114..])
  second = counter.drain()
  expect second.detected == 2 and energies(second) == [300, 400]
}

test "a drain carries the pair time of its settings" {
  expect count([], typical).pair_time == 15
  expect count([], Settings { ..typical, fast_length: 5 }).pair_time == 17
}

test "a drain carries its threshold energy unrounded, and a sum has the higher" {
  (low, high) = (count([], typical), count([], Settings { ..typical, pulse_threshold: 100 }))
  expect low.threshold_micro_ev == 250_000_000
  expect added(each([low, high], [high, low])).threshold_micro_ev == 500_000_000

  odd = count([], Settings { ..typical, micro_ev_per_count: 4_000_001 })
  expect odd.threshold_micro_ev == 200_000_050
}

test "a drain carries its pile-up time, and a sum has the shorter of those that are known" {
  (short, long) = (count([], typical), count([], Settings { ..typical, slow_length: 100 }))
  unknown = Spectrum { ..long, pile_up_time: each(0, -1) }
  expect short.pile_up_time == 36 and long.pile_up_time == 96
  expect added(each([short, long], [long, short])).pile_up_time == 36
  expect added(each([unknown, long], [long, unknown])).pile_up_time == 96
}

test "a run's drains add up to its single drain, in either order" {
  stream = busy_stream()
  single = count_to_end(stream, typical)
  drains = drains_of(stream, 1000)
  expect single.bins.sum() > 50 and single.rejected.pile_up > 0 and single.rejected.reset > 0
  expect drains.size == 61 and added(drains) == single and added(drains.reversed()) == single

  other = count_to_end(stream, Settings { ..typical, fast_length: 5 })
  expect single.plus(other) fails :pair_time
}

test "a run's added drains give the same report as its single drain" {
  stream = busy_stream()
  drains = drains_of(stream, 1000)
  lines = [1500, 2500, 3000].map(ev => Line { from_ev: ev - 100, until_ev: ev + 100 })
  single = report(count_to_end(stream, typical), 40e6, 4, lines)
  expect single.map(line => line.verdict) == [:found, :found, :not_found]
  expect report(added(each(drains, drains.reversed())), 40e6, 4, lines) == single
}

test "a new counter's drain has no usable time to report on" {
  (drain, lines) = (count([], typical), [Line { from_ev: 1000, until_ev: 1040 }])
  expect report(drain, 40e6, 4, lines) fails Refusal { reason: :no_usable_time, .. }
  expect report(drain, 40e6, 0, lines) fails Refusal { reason: :flank_size, .. }
}
