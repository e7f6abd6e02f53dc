import ./fixtures { small }
import ./settings { BadSetting, Settings }

// A count is 2.5 eV and the slow filter adds up 8 samples, so a bin of 10 eV is 32 of its units.
fn measured(reading: i32, baseline: i32) -> Spectrum fails BadSetting {
  plan = Plan.new(Settings { ..small, micro_ev_per_count: 2_500_000, ev_per_bin: 10, bin_count: 3 })
  var spectrum = Spectrum.empty(plan)
  spectrum.enter_measured(plan, reading, baseline)
  spectrum
}

test "a bin includes its lower edge and not its upper one" {
  expect measured(each(0, 31), 0).bins == [1, 0, 0]
  expect measured(each(32, 63), 0).bins == [0, 1, 0]
  expect measured(95, 0).bins == [0, 0, 1]
}

test "the baseline is taken off" {
  expect measured(1032, 1000).bins == [0, 1, 0]
  expect measured(-968, -1000).bins == [0, 1, 0]
}

test "an energy outside the histogram is rejected, and not put in an end bin" {
  for (reading, baseline) in [(i32(-1), i32(0)), (i32.min_value(), i32.max_value())] {
    spectrum = measured(reading, baseline)
    expect spectrum.bins == [0, 0, 0] and spectrum.rejected == Rejected { below_range: 1 }
  }

  for (reading, baseline) in [(i32(96), i32(0)), (i32.max_value(), i32.min_value())] {
    spectrum = measured(reading, baseline)
    expect spectrum.bins == [0, 0, 0] and spectrum.rejected == Rejected { above_range: 1 }
  }
}
