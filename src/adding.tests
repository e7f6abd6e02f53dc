// A drain whose 14 counts are given in order.
fn filled(counts: [Count]) -> Spectrum {
  Spectrum {
    bins: [counts[0], counts[1]],
    ev_per_bin: 10,
    detected: counts[2],
    rejected: Rejected {
      pile_up: counts[3],
      reset: counts[4],
      clipped: counts[5],
      warm_up: counts[6],
      cut_off: counts[7],
      below_range: counts[8],
      above_range: counts[9],
      past_limit: counts[10],
    },
    samples: counts[11],
    usable_samples: counts[12],
    unusable_samples: counts[13],
    pair_time: 15,
  }
}

test "adding drains sums every count" {
  a = filled(List.filled_by(14, at => at + 1))
  b = filled(List.filled_by(14, at => 100 * (at + 1)))
  sum = filled(List.filled_by(14, at => 101 * (at + 1)))
  expect a.plus(b) == sum and b.plus(a) == sum
}

test "drains that differ in shape aren't added, and the first difference is named" {
  a = filled(List.filled(14, max_count))
  expect a.plus(Spectrum { ..a, ev_per_bin: 5, bins: [0], pair_time: 17 }) fails :ev_per_bin
  expect a.plus(Spectrum { ..a, bins: List.filled(each(1, 3), 0), pair_time: 17 }) fails :bin_count
  expect a.plus(Spectrum { ..a, pair_time: 17 }) fails :pair_time
  expect BadSum.pair_time.message() == "the drains must have the same pair time"
}

test "each total may reach 2^62, and none may pass it" {
  which = each(0..14)
  half = filled(List.filled_by(14, at => Int(at == which) << 61))
  one = filled(List.filled_by(14, at => Int(at == which)))
  full = half.plus(half)
  expect full == filled(List.filled_by(14, at => Int(at == which) << 62))
  expect full.plus(each(one, full)) fails :too_large
}
