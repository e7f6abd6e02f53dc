import random
import ./src/fixtures { small, typical }
import ./src/refusal { Refusal }
import ./src/regions { Line }
import ./src/settings { Polarity }
import ./src/spectrum { Rejected }

// With the `small` settings, the first 5 samples fill the fast filter, 5 more are for recovery, and
// the first quiet one comes 27 later. The baseline is read on samples 49 and 62.
const first_usable = 63

// A ramp with a step of the given height at each given time.
fn staircase(size: Size, steps: [(Int, Int)], slope: Int = 0) -> List<i16> {
  List.filled_by(
    size,
    time => i16(
      slope * time + steps.sum(((at, height)) => {
        if at <= time { height } else { 0 }
      })
    ),
  )
}

fn count(samples: [i16], settings: Settings = small) -> Spectrum {
  var counter = Counter.new(settings)
  counter.push(samples)
  counter.drain()
}

// The bin of each pulse in the histogram, lowest first.
fn energies(spectrum: Spectrum) -> List<Int> {
  var all = List<Int>()
  for bin, pulses in spectrum.bins { all.grow_by(pulses, bin) }
  all
}

test "a refused setting says what it has to be" {
  expect Counter.new(Settings { ..small, bin_count: 0 }) fails :bin_count
  expect BadSetting.bin_count.message() == "bin_count must be from 1 to 1048576"
}

test "a quiet stream is usable once the baseline is known, wherever it starts" {
  spectrum = count(List.filled(200, each(i16(0), -20_000, 20_000)))
  expect spectrum.detected == 0 and spectrum.samples == 200
  expect spectrum.unusable_samples == first_usable and spectrum.usable_samples == 200 - first_usable
}

test "a step is measured at its height, whatever the ramp beneath it" {
  height = each(40, 41, 500, 999)
  spectrum = count(staircase(200, [(100, height)], slope: each(-3, 0, 4)))
  expect spectrum.detected == 1 and energies(spectrum) == [height]
}

test "a step of any shape within the rise time is measured in full" {
  height = each(20, 21, 900)
  early = each(0, 1, height / 2, height)
  late = each(0, 1, height / 2, height)
  if early + late > height { return }

  spectrum = count(staircase(200, [(100, early), (101, height - early - late), (102, late)]))
  expect spectrum.detected == 1 and energies(spectrum) == [height]
}

test "a step below the threshold isn't detected" {
  expect count(staircase(200, [(100, 19)])).detected == 0
}

test "falling steps are measured too" {
  falling = Settings { ..small, polarity: :falling }
  expect energies(count(staircase(200, [(100, -300)], slope: -2), falling)) == [300]
}

test "two pulses that are too close are both rejected" {
  spectrum = count(staircase(200, [(100, 300), (100 + each(3..13), 400)]))
  expect spectrum.detected == 2 and spectrum.rejected == Rejected { pile_up: 2 }
  expect energies(spectrum) == []
}

test "two pulses at the minimum spacing are both measured" {
  expect energies(count(staircase(200, [(100, 300), (113, 400)]))) == [300, 400]
}

test "two steps that the fast filter can't tell apart are one pulse of their sum" {
  expect energies(count(staircase(200, [(100, 300), (100 + each(0..3), 400)]))) == [700]
}

// A step that rises in equal parts, on `rise_time` samples from `at`.
fn even_step(at: Int, height: Int, rise_time: Int) -> List<(Int, Int)> {
  List.filled_by(rise_time, k => (at + k, height / rise_time))
}

test "two of the smallest steps are one pulse when 14 samples apart, and two when 15" {
  apart = each(14, 15)
  steps = even_step(1000, 50, 5) + even_step(1000 + apart, 50, 5)
  expect count(staircase(1200, steps), typical).detected == if apart == 14 { 1 } else { 2 }
}

test "steps of any size and speed are told apart from README.md's bound on, and not always before" {
  rise_time = each(1, 2, 5)
  fast_length = each(1, 4)
  settings = Settings { ..small, rise_time, fast_length }
  bound = 2 * (fast_length + rise_time) - 3

  shapes = [(20, 1), (20, rise_time), (900, 1), (900, rise_time)]
  var is_ever_missed = false
  for (first, first_rise) in shapes {
    for (second, second_rise) in shapes {
      for apart in bound - 1..bound + 20 {
        steps = even_step(30, first, first_rise) + even_step(30 + apart, second, second_rise)
        detected = count(staircase(100, steps), settings).detected
        if apart >= bound { expect detected == 2 } else if detected == 1 { is_ever_missed = true }
      }
    }
  }

  expect is_ever_missed
}

test "a drain carries that bound as its pair time" {
  expect count([], typical).pair_time == 15
  expect count([], Settings { ..typical, fast_length: 5 }).pair_time == 17
}

test "a step that's hidden in a pulse can make the next one read high" {
  steps = even_step(1000, 50, 5) + even_step(1014, 50, 5) + [(1058, 1000)]
  expect energies(count(staircase(1200, steps), quick_start)) == [46, 503]
}

test "a rejected pulse still spoils the next one" {
  spectrum = count(staircase(200, [(100, 300), (112, 300), (124, 300), (137, 500)]))
  expect spectrum.rejected == Rejected { pile_up: 3 } and energies(spectrum) == [500]
}

test "a pulse makes unusable just the times at which another would have been rejected" {
  expect count(staircase(200, [(100, 300)])).unusable_samples == first_usable + 25
  expect count(staircase(200, [(100, 300), (110, 300)])).unusable_samples == first_usable + 35
}

test "a pulse before the baseline is known is rejected" {
  spectrum = count(staircase(200, [(each(8, 30, 45), 300)]))
  expect spectrum.detected == 1 and spectrum.rejected == Rejected { warm_up: 1 }
}

test "a pulse that's being measured during a drain goes into the next one" {
  samples = staircase(200, [(100, 300)])
  cut = each(100..115)
  var counter = Counter.new(small)
  counter.push(samples[..cut])
  first = counter.drain()
  counter.push(samples[cut..])
  second = counter.drain()

  expect first.detected == 0 and first.usable_samples + first.unusable_samples == cut
  expect second.detected == 1 and energies(second) == [300] and second.samples == 200 - cut
  expect counter.drain() == Spectrum {
    bins: List.filled(1000, 0),
    ev_per_bin: 1,
    pair_time: 7,
    threshold_micro_ev: 20_000_000,
    pile_up_time: 6,
  }
}

test "a drain carries over two pulses that are both being measured" {
  samples = staircase(200, [(100, 300), (113, 400)])
  var counter = Counter.new(small)
  counter.push(samples[..114])
  expect counter.drain().detected == 0
  counter.push(samples[114..])
  second = counter.drain()
  expect second.detected == 2 and energies(second) == [300, 400]
}

// A drop on sample 100 is marked until 104, so the voltage has settled by 110.
const reset = (100, -5000)

test "the baseline carries on through a reset" {
  spectrum = count(staircase(200, [(85, 300), reset, (123, 400)], slope: 4))
  expect spectrum.detected == 2 and energies(spectrum) == [300, 400]
}

test "a pulse just before or just after a reset is rejected" {
  spectrum = count(staircase(200, [reset, (each(86, 88, 99, 105, 122), 300)]))
  expect spectrum.detected == 1 and spectrum.rejected == Rejected { reset: 1 }
}

// The voltage falls steadily for 40 samples. At 25 counts a sample, it only just makes a reset.
fn slow_reset(at: Int, per_sample: Int) -> List<(Int, Int)> { even_step(at, -40 * per_sample, 40) }

const quick_start = Settings { ..typical, baseline_readings: 4 }

test "a pulse is rejected if a slow reset begins on any sample that would measure it" {
  steps = slow_reset(each(1011..=1043), each(25, 26, 30, 31)) + [(1000, 1000)]
  spectrum = count(staircase(1200, steps), quick_start)
  expect spectrum.detected == 1 and spectrum.rejected == Rejected { reset: 1 }
}

test "a slow reset never moves a pulse into another bin, or spoils the baseline" {
  // With one reading in the baseline, any that the reset spoiled would show in the last pulse.
  at = each(1011..1170)
  samples = staircase(at + 260, slow_reset(at, 25) + [(1000, 1000), (at + 180, 1000)])
  spectrum = count(samples, Settings { ..typical, baseline_readings: 1 })
  expect energies(spectrum) == if at < 1045 { [500] } else { [500, 500] }
}

// These are the two limits that NOTES.md gives.
test "a fall isn't a reset if it's below the threshold, or while a small X-ray hides it" {
  too_slow = slow_reset(1042, 24) + [(1000, 1000)]
  expect energies(count(staircase(1200, too_slow), quick_start)) == [499]

  hidden = slow_reset(1042, 26) + [(1000, 1000), (1048, 100)]
  expect energies(count(staircase(1200, hidden), quick_start)) == [499]

  // A threshold that's well below the fall catches both.
  cautious = Settings { ..quick_start, reset_threshold: 100 }
  expect count(staircase(1200, each(too_slow, hidden)), cautious).rejected == Rejected { reset: 1 }
}

test "a fall that isn't a reset enters the baseline, and makes later pulses read high" {
  samples = staircase(1400, slow_reset(1000, 24) + [(1200, 1000)])
  expect energies(count(samples, quick_start))[0] > 500
  expect energies(count(samples, Settings { ..quick_start, reset_threshold: 100 })) == [500]
}

test "ringing after a reset is blamed on the reset" {
  spectrum = count(staircase(200, [reset, (106, 80), (108, -80), (114, 30)]))
  expect spectrum.detected == 2 and spectrum.rejected == Rejected { reset: 2 }
}

test "a pulse after both a reset and clipping is blamed on the later of them" {
  clips_first = staircase(200, [(0, 29_990), (95, 10), reset, (115, 300)])
  expect count(clips_first).rejected == Rejected { reset: 1 }

  clips_last = staircase(200, [(0, -25_000), reset, (115, 300)])
  expect count(clips_last).rejected == Rejected { clipped: 1 }
}

test "a sample that's both part of a reset and clipped counts as a reset" {
  (reset_threshold, rejected) =
    each((200, Rejected { reset: 1 }), (65_535, Rejected { clipped: 1 }))
  samples = staircase(20_221, [(20_000, 301), (20_020, -301 - 32_768)])
  spectrum = drains_of(samples, 100_000, Settings { ..typical, reset_threshold })[0]
  expect spectrum.detected == 1 and spectrum.rejected == rejected
  expect spectrum.usable_samples == 6752 and spectrum.unusable_samples == 13_469
}

test "pile-up is blamed before an unknown baseline" {
  expect count(staircase(200, [(30, 300), (40, 300)])).rejected == Rejected { pile_up: 2 }
}

test "a reset and its recovery are unusable" {
  expect count(staircase(200, [reset])).unusable_samples == first_usable + 10 + 27
}

test "a step that's cut short by the digitizer's range is rejected" {
  spectrum = count(staircase(200, [(0, 29_800), (100, 200)]))
  expect spectrum.detected == 1 and spectrum.rejected == Rejected { clipped: 1 }
}

test "time at either end of the digitizer's range is unusable" {
  expect count(List.filled(200, each(i16(-30_000), 30_000))).usable_samples == 0
  expect count(List.filled(200, each(i16(-29_999), 29_999))).usable_samples == 200 - first_usable
}

test "the end of a stream cuts off a pulse that's still being measured" {
  size = each(101, 112, 113, 114, 115)
  var counter = Counter.new(small)
  counter.push(staircase(size, [(100, 300)]))
  counter.end_stream()
  counter.end_stream()
  spectrum = counter.drain()

  expect spectrum.detected == 1
  expect spectrum.rejected == Rejected { cut_off: if size < 115 { 1 } else { 0 } }
}

// The old ramp added 51 counts to each step, and the baseline has a reading every 51 samples. After
// n samples, 51 * e^(-n / (256 * 51)) counts are still taken off, and a bin is 2 counts wide.
test "the baseline catches up with a new slope at README.md's pace" {
  (at, bin) = each((500, 475), (13_056, 490), (26_112, 496), (52_224, 499), (110_000, 500))
  var counter = Counter.new(typical)
  counter.push(staircase(30_000, [], slope: 1))
  counter.end_stream()
  counter.push(staircase(at + 100, [(at, 1000)]))
  expect energies(counter.drain()) == [bin]
}

test "a jump between two streams is neither a pulse nor a reset, and the baseline is kept" {
  var counter = Counter.new(small)
  counter.push(staircase(100, [], slope: 4))
  counter.end_stream()
  _ = counter.drain()

  counter.push(staircase(100, [(0, each(-9000, 700)), (23, 300)], slope: 4))
  spectrum = counter.drain()
  expect spectrum.detected == 1 and energies(spectrum) == [300]
  expect spectrum.unusable_samples == 23 + 27
}

// A digitizer that delivers short records has gaps between them, so each is a stream. With
// README.md's settings, all but 196 samples of each are quiet, and the baseline needs 256 * 51.
fn Counter.push_records(edit self, record: [i16], times: Int) {
  for _ in 0..times {
    @push(record)
    @end_stream()
  }
}

test "a new counter learns its baseline from short records, whatever their size" {
  size = each(203, 204, 205)
  var counter = Counter.new(typical)
  counter.push_records(staircase(size, [], slope: 1), 2000)
  counter.push(staircase(size, [(144, 1000)], slope: 1))
  expect energies(counter.drain()) == [500]
}

test "the baseline catches up with a new slope in short records, whatever their size" {
  size = each(203, 204, 205)
  var counter = Counter.new(typical)
  counter.push_records(staircase(400 * 51, []), 1)
  counter.push_records(staircase(size, [], slope: 1), 16_000)
  counter.push(staircase(size, [(144, 1000)], slope: 1))
  spectrum = counter.drain()
  expect spectrum.usable_samples > 110_000 and energies(spectrum) == [500]
}

// A stream with steps of three sizes and a reset after every 20, some of which pile up.
fn busy_stream() -> List<i16> {
  var rng = random.new(11), voltage = 0, steps = 0
  var samples = List<i16>()
  for _ in 0..60_500 {
    if rng.chance(0.004) {
      steps += 1
      voltage = if steps % 20 == 0 { 0 } else { voltage + 300 + 200 * rng.below(3) }
    }

    samples.push(i16(voltage + rng.between(-5, 5)))
  }

  samples
}

// Counts a stream, and drains after every `size` samples and at its end.
fn drains_of(samples: [i16], size: Int, settings: Settings = typical) -> List<Spectrum> {
  var counter = Counter.new(settings), drains = List<Spectrum>()
  for chunk in samples.chunks(size) {
    counter.push(chunk)
    if chunk.size == size { drains.push(counter.drain()) }
  }

  counter.end_stream()
  drains + [counter.drain()]
}

fn added(drains: [Spectrum]) -> Spectrum {
  var total = drains[0]
  for drain in drains[1..] { total = total.plus(drain) }
  total
}

test "a run's drains add up to its single drain, in either order" {
  stream = busy_stream()
  single = drains_of(stream, 100_000)[0]
  drains = drains_of(stream, 1000)
  expect single.bins.sum() > 50 and single.rejected.pile_up > 0 and single.rejected.reset > 0
  expect drains.size == 61 and added(drains) == single and added(drains.reversed()) == single

  other = drains_of(stream, 100_000, Settings { ..typical, fast_length: 5 })[0]
  expect single.plus(other) fails :pair_time
}

test "a drain carries its threshold energy unrounded, and a sum has the higher" {
  (low, high) = (count([], typical), count([], Settings { ..typical, pulse_threshold: 100 }))
  expect low.threshold_micro_ev == 250_000_000
  expect added(each([low, high], [high, low])).threshold_micro_ev == 500_000_000

  odd = count([], Settings { ..typical, micro_ev_per_count: 4_000_001 })
  expect odd.threshold_micro_ev == 200_000_050
}

test "a drain carries its pile-up time, and a sum has the shorter of those that are known" {
  (short, long) = (count([], typical), count([], Settings { ..typical, slow_length: 100 }))
  unknown = Spectrum { ..long, pile_up_time: each(0, -1) }
  expect short.pile_up_time == 36 and long.pile_up_time == 96
  expect added(each([short, long], [long, short])).pile_up_time == 36
  expect added(each([unknown, long], [long, unknown])).pile_up_time == 96
}

test "added drains give the same report as the single one" {
  stream = busy_stream()
  drains = drains_of(stream, 1000)
  lines = [1500, 2500, 3000].map(ev => Line { from_ev: ev - 100, until_ev: ev + 100 })
  single = report.report(drains_of(stream, 100_000)[0], 40e6, 4, lines)
  expect single.map(line => line.verdict) == [:found, :found, :not_found]
  expect report.report(added(each(drains, drains.reversed())), 40e6, 4, lines) == single
}

test "a new counter's drain has no usable time to report on" {
  (drain, lines) = (count([], typical), [Line { from_ev: 1000, until_ev: 1040 }])
  expect report.report(drain, 40e6, 4, lines) fails Refusal { reason: :no_usable_time, .. }
  expect report.report(drain, 40e6, 0, lines) fails Refusal { reason: :flank_size, .. }
}

fn limited(start_limit: i16? = 1000) -> Settings { Settings { ..typical, start_limit } }

// The voltage is flat until the baseline is known, and then takes a step of 301 counts, which is
// bin
// 150. Any other steps are timed from that one.
fn step_from(voltage: Int, others: [(Int, Int)] = []) -> List<i16> {
  steps = others.map(((after, height)) => (20_000 + after, height)) + [(0, voltage), (20_000, 301)]
  staircase((steps.map(step => step.0).max() else 0) + 1000, steps)
}

test "a step from the start limit is measured, and one from past it isn't" {
  limit = each(i16(1000), 0, -1000)
  expect energies(count(step_from(limit), limited(limit))) == [150]

  past = count(step_from(limit + 1), limited(limit))
  expect past.detected == 1 and past.rejected == Rejected { past_limit: 1 } and energies(past) == []
}

test "there's no start limit if it's left out" {
  expect energies(count(step_from(each(1000, 1001, 32_000)), typical)) == [150]
}

// Five steps from 398, a reset to there, and a sixth step.
fn six_steps() -> List<i16> {
  step_from(398, [(1000, 301), (2000, 301), (3000, 301), (4000, 301), (5000, -1505), (6000, 301)])
}

test "steps are rejected from the start limit until the next reset, with either polarity" {
  rising = count(six_steps(), limited())
  expect energies(rising) == [150, 150, 150, 150] and rising.rejected == Rejected { past_limit: 2 }

  falling = Settings { ..limited(-1000), polarity: :falling }
  expect count(six_steps().map(sample => -sample), falling) == rising
}

test "a start limit at an end of the range rejects no step, or all of them" {
  (top, bottom) = (i16(32_767), i16(-32_768))
  (polarity, far, near) = each((Polarity.rising, top, bottom), (Polarity.falling, bottom, top))
  samples = six_steps().map(sample => if polarity is :rising { sample } else { -sample })

  open = count(samples, Settings { ..limited(far), polarity })
  expect energies(open) == List.filled(6, 150) and open == count(six_steps(), typical)
  expect count(samples, Settings { ..limited(near), polarity }).rejected
    == Rejected { past_limit: 6 }
}

test "the starting voltage is just one sample" {
  before = each(7, 8, 9)
  spectrum = count(step_from(1000, [(-before, 1), (1 - before, -1)]), limited())
  expect spectrum.rejected == Rejected { past_limit: Int(before == 8) }
  expect energies(spectrum) == if before == 8 { [] } else { [150] }
}

test "the start limit is blamed before an energy that's out of range" {
  large = [(0, 5000 - 301)]
  expect count(step_from(1000, large), limited()).rejected == Rejected { above_range: 1 }
  expect count(step_from(1001, large), limited()).rejected == Rejected { past_limit: 1 }

  // The voltage ends up below where it started, in falls that are too small to be resets.
  sunk = [(2, -150), (14, -150), (26, -150), (38, -150)]
  expect count(step_from(1000, sunk), limited()).rejected == Rejected { below_range: 1 }
  expect count(step_from(1001, sunk), limited()).rejected == Rejected { past_limit: 1 }
}

test "a pulse that's past the start limit keeps any other reason for rejection" {
  expect count(step_from(1001, [(20, -1302)]), limited()).rejected == Rejected { reset: 1 }
  expect count(step_from(1001)[19_500..], limited()).rejected == Rejected { warm_up: 1 }
  expect count(step_from(900, [(30, 301)]), limited()).rejected == Rejected { pile_up: 2 }
  expect count(step_from(32_466), limited()).rejected == Rejected { clipped: 1 }

  ended = drains_of(step_from(1001)[..20_020], 100_000, limited())[0]
  expect ended.rejected == Rejected { cut_off: 1 }
}

test "the baseline is learned past the start limit" {
  samples = staircase(21_500, [(0, 1001), (20_000, -1001), (20_500, 301)])
  expect energies(count(samples, limited())) == [150]
}

test "a start limit counts the same a sample at a time, and its drains add to those with none" {
  var counter = Counter.new(limited()), drains = List<Spectrum>()
  for at, sample in six_steps() {
    counter.push([sample])
    if (at + 1) % 1000 == 0 { drains.push(counter.drain()) }
  }

  single = count(six_steps(), limited())
  expect added(drains + [counter.drain()]) == single

  both = single.plus(count(six_steps(), typical))
  expect both.detected == 12
    and both.bins[150] == 10
    and both.rejected == Rejected { past_limit: 2 }
}

test "time is unusable just where a pulse would have been past the start limit" {
  expect count(List.filled(20_000, i16(1001)), limited()).usable_samples == 0

  length = each(0, 1, 63, 5000)
  samples = staircase(26_000, [(0, 1000), (20_000, 1), (20_000 + length, -1)])
  expect count(samples, limited()).usable_samples == count(samples, typical).usable_samples - length
}
