// The start and the end of a stream, and how the baseline is learned and kept across them.

import ../xray { Counter }
import ../src/fixtures { small, typical }
import ../src/spectrum { Rejected }
import ./helpers { count, energies, first_usable, staircase }

// A digitizer that delivers short records has gaps between them, so each is a stream. With
// README.md's settings, all but 196 samples of each are quiet, and the baseline needs 256 * 51.
fn Counter.push_records(edit self, record: [i16], times: Int) {
  for _ in 0..times {
    @push(record)
    @end_stream()
  }
}

test "a quiet stream is usable once the baseline is known, wherever it starts" {
  spectrum = count(List.filled(200, each(i16(0), -20_000, 20_000)))
  expect spectrum.detected == 0 and spectrum.samples == 200
  expect spectrum.unusable_samples == first_usable and spectrum.usable_samples == 200 - first_usable
}

test "a pulse before the baseline is known is rejected" {
  spectrum = count(staircase(200, [(each(8, 30, 45), 300)]))
  expect spectrum.detected == 1 and spectrum.rejected == Rejected { warm_up: 1 }
}

test "pile-up is blamed before an unknown baseline" {
  expect count(staircase(200, [(30, 300), (40, 300)])).rejected == Rejected { pile_up: 2 }
}

test "the end of a stream cuts off a pulse that's still being measured" {
  size = each(101, 112, 113, 114, 115)
  var counter = Counter.new(small)
  counter.push(staircase(size, [(100, 300)]))
  counter.end_stream()
  counter.end_stream()
  spectrum = counter.drain()

  expect spectrum.detected == 1
  expect spectrum.rejected == Rejected { cut_off: if size < 115 { 1 } else { 0 } }
}

test "a jump between two streams is neither a pulse nor a reset, and the baseline is kept" {
  var counter = Counter.new(small)
  counter.push(staircase(100, [], slope: 4))
  counter.end_stream()
  _ = counter.drain()

  counter.push(staircase(100, [(0, each(-9000, 700)), (23, 300)], slope: 4))
  spectrum = counter.drain()
  expect spectrum.detected == 1 and energies(spectrum) == [300]
  expect spectrum.unusable_samples == 23 + 27
}

// The old ramp added 51 counts to each step, and the baseline has a reading every 51 samples. After
// n samples, 51 * e^(-n / (256 * 51)) counts are still taken off, and a bin is 2 counts wide.
test "the baseline catches up with a new slope at README.md's pace" {
  (at, bin) = each((500, 475), (13_056, 490), (26_112, 496), (52_224, 499), (110_000, 500))
  var counter = Counter.new(typical)
  counter.push(staircase(30_000, [], slope: 1))
  counter.end_stream()
  counter.push(staircase(at + 100, [(at, 1000)]))
  expect energies(counter.drain()) == [bin]
}

test "a new counter learns its baseline from short records, whatever their size" {
  size = each(203, 204, 205)
  var counter = Counter.new(typical)
  counter.push_records(staircase(size, [], slope: 1), 2000)
  counter.push(staircase(size, [(144, 1000)], slope: 1))
  expect energies(counter.drain()) == [500]
}

test "the baseline catches up with a new slope in short records, whatever their size" {
  size = each(203, 204, 205)
  var counter = Counter.new(typical)
  counter.push_records(staircase(400 * 51, []), 1)
  counter.push_records(staircase(size, [], slope: 1), 16_000)
  counter.push(staircase(size, [(144, 1000)], slope: 1))
  spectrum = counter.drain()
  expect spectrum.usable_samples > 110_000 and energies(spectrum) == [500]
}
