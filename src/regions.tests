// The regions of some lines in 400 bins of 10 eV, with flanks of 4.
fn regions(energies: [(Int, Int)]) -> List<Region> fails Refusal {
  lines = energies.map(((from_ev, until_ev)) => Line { from_ev, until_ev })
  find_regions(Scale { ev_per_bin: 10, bin_count: 400 }, lines, 4)
}

test "a window is the bins that start from the first energy up to the second" {
  expect regions([(each(1471, 1475, 1480), each(1511, 1520))]) == [
    Region {
      below: [144, 145, 146, 147],
      window: [148, 149, 150, 151],
      above: [152, 153, 154, 155],
    },
  ]
}

test "flanks skip every listed window, whether it's listed earlier or later" {
  for region in regions([(1040, 1100), (1000, 1040)]) {
    expect region.below == [96, 97, 98, 99] and region.above == [110, 111, 112, 113]
  }

  broken = regions([(970, 990), (1000, 1010), (1020, 1030), (1040, 1060)])[1]
  expect broken.below == [94, 95, 96, 99] and broken.above == [101, 103, 106, 107]
}

test "a window with no bins is refused" {
  line = each((1001, 1010), (500, 500), (600, 500), (-50, 0), (3991, 5000), (Int.max_value(), 0))
  expect regions([line]) fails Refusal { reason: :empty_window, line: 0 }
}

test "windows may share energies, but not a bin" {
  expect regions([(1000, 1040), (1030, 1060)]) fails Refusal { reason: :shared_bin, line: 1 }
  expect regions([(1020, 1030), (1000, 1060)]) fails Refusal { reason: :shared_bin, line: 1 }
  expect regions([(1000, 1035), (1031, 1060)]) succeeds
}

test "a line needs two full flanks" {
  line = each((30, 60), (3900, 3961), (-10, 60), (Int.min_value(), Int.max_value()))
  expect regions([line]) fails Refusal { reason: :short_flank, line: 0 }
  expect regions([each((40, 60), (3900, 3960))]) succeeds
  expect regions([(500, 600), (40, 60), (0, 10)]) fails Refusal { reason: :short_flank, line: 1 }
}

test "the first bad window is refused before any flank" {
  expect regions([(30, 60), (500, 500)]) fails Refusal { reason: :empty_window, line: 1 }
  expect regions([(30, 60), (30, 60), (500, 500)]) fails Refusal { reason: :shared_bin, line: 1 }
  expect regions([(30, 60), (500, 500), (30, 60)]) fails Refusal { reason: :empty_window, line: 1 }
}

test "a refusal's message says which line" {
  expect Refusal { reason: :empty_window, line: 1 }.message() == "lines[1]: its window is empty"
  expect Refusal { reason: :no_usable_time }.message() == "the drain has no usable time"
}
