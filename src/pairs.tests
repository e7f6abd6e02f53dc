import ./spectrum { max_count }

test "a pair of different bins counts in both orders" {
  counts: List<Count> = [0, 3, 5, 0, 0, 0]
  var pairs = PairSpectrum.new(counts)
  for bin, expected in [0, 0, 9, 30, 25, 0] {
    expect pairs.sum([bin]) == Integer.from_int(expected)
  }

  expect pairs.sum([2, 4, 5]) == Integer.from_int(34) and pairs.sum([]).is_zero()
}

test "any bins add up to their products, taken one by one" (histogram: List<(Count, Bool)>) {
  counts: List<Count> = histogram.map(((count, _)) => count)
  var chosen = List<Bin>(), expected = Integer.from_int(0)
  for bin, (_, is_chosen) in histogram {
    if not is_chosen { continue }
    chosen.push(bin)
    for i in 0..=bin {
      expected = expected.add(Integer.from_int(counts[i]).mul_int(counts[bin - i]))
    }
  }

  var pairs = PairSpectrum.new(counts)
  expect pairs.sum(chosen) == expected and pairs.sum(chosen.reversed()) == expected
}

test "the last bin of the fullest histogram is exact" {
  counts: List<Count> = List.filled(1 << 20, max_count)
  var pairs = PairSpectrum.new(counts)
  expect pairs.sum([(1 << 20) - 1]) == Integer.from_int(1).shl(20 + 2 * 62)
}
