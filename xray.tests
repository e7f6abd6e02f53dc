// Making a counter, measuring one step, and telling two apart. The counter's other tests are in
// tests/, with a file for each subject.

import ./src/fixtures { quick_start, small, typical }
import ./src/spectrum { Rejected }
import ./tests/helpers { count, energies, even_step, first_usable, staircase }

test "a refused setting says what it has to be" {
  expect Counter.new(Settings { ..small, bin_count: 0 }) fails :bin_count
  expect BadSetting.bin_count.message() == "bin_count must be from 1 to 1048576"
}

test "a step is measured at its height, whatever the ramp beneath it" {
  height = each(40, 41, 500, 999)
  spectrum = count(staircase(200, [(100, height)], slope: each(-3, 0, 4)))
  expect spectrum.detected == 1 and energies(spectrum) == [height]
}

test "a step of any shape within the rise time is measured in full" {
  height = each(20, 21, 900)
  early = each(0, 1, height / 2, height)
  late = each(0, 1, height / 2, height)
  if early + late > height { return }

  spectrum = count(staircase(200, [(100, early), (101, height - early - late), (102, late)]))
  expect spectrum.detected == 1 and energies(spectrum) == [height]
}

test "a step below the threshold isn't detected" {
  expect count(staircase(200, [(100, 19)])).detected == 0
}

test "a falling step is measured with falling polarity" {
  falling = Settings { ..small, polarity: :falling }
  expect energies(count(staircase(200, [(100, -300)], slope: -2), falling)) == [300]
}

test "two pulses that are too close are both rejected" {
  spectrum = count(staircase(200, [(100, 300), (100 + each(3..13), 400)]))
  expect spectrum.detected == 2 and spectrum.rejected == Rejected { pile_up: 2 }
  expect energies(spectrum) == []
}

test "two pulses at the minimum spacing are both measured" {
  expect energies(count(staircase(200, [(100, 300), (113, 400)]))) == [300, 400]
}

test "a pulse that has piled up still spoils the pulse after it" {
  spectrum = count(staircase(200, [(100, 300), (112, 300), (124, 300), (137, 500)]))
  expect spectrum.rejected == Rejected { pile_up: 3 } and energies(spectrum) == [500]
}

test "a pulse makes unusable just the times at which another would have been rejected" {
  expect count(staircase(200, [(100, 300)])).unusable_samples == first_usable + 25
  expect count(staircase(200, [(100, 300), (110, 300)])).unusable_samples == first_usable + 35
}

test "two steps that the fast filter can't tell apart are one pulse of their sum" {
  expect energies(count(staircase(200, [(100, 300), (100 + each(0..3), 400)]))) == [700]
}

test "two of the smallest steps are one pulse when 14 samples apart, and two when 15" {
  apart = each(14, 15)
  steps = even_step(1000, 50, 5) + even_step(1000 + apart, 50, 5)
  expect count(staircase(1200, steps), typical).detected == if apart == 14 { 1 } else { 2 }
}

test "steps of any size and speed are told apart from the pair time on, and not always before" {
  rise_time = each(1, 2, 5)
  fast_length = each(1, 4)
  settings = Settings { ..small, rise_time, fast_length }
  pair_time = 2 * (fast_length + rise_time) - 3

  shapes = [(20, 1), (20, rise_time), (900, 1), (900, rise_time)]
  var is_ever_missed = false
  for (first, first_rise) in shapes {
    for (second, second_rise) in shapes {
      for apart in pair_time - 1..pair_time + 20 {
        steps = even_step(30, first, first_rise) + even_step(30 + apart, second, second_rise)
        detected = count(staircase(100, steps), settings).detected
        if apart >= pair_time {
          expect detected == 2
        } else if detected == 1 {
          is_ever_missed = true
        }
      }
    }
  }

  expect is_ever_missed
}

test "a step that's hidden in a pulse can make the next one read high" {
  steps = even_step(1000, 50, 5) + even_step(1014, 50, 5) + [(1058, 1000)]
  expect energies(count(staircase(1200, steps), quick_start)) == [46, 503]
}
