// Why one pass over the running totals adds up the pair spectrum.

part of pairs

spec fn total_below(counts: [Count], edge: Int) -> Int {
  decreases edge

  if edge <= 0 { 0 } else { total_below(counts, edge - 1) + count_in(counts, edge - 1) }
}

spec fn are_totals(totals: [Total], counts: [Count]) -> Bool {
  totals.size == counts.size
    and every bin, total in totals { total == total_below(counts, bin + 1) }
}

// The pairs below `edge` whose first bin is below `until`.
spec fn paired(counts: [Count], edge: Int, until: Int) -> Int {
  decreases until

  if until <= 0 { return 0 }
  paired(counts, edge, until - 1)
    + count_in(counts, until - 1) * total_below(counts, edge - until + 1)
}

proof fn all_are_paired(counts: [Count], edge: Int) {
  require edge >= 0
  decreases edge
  claim paired(counts, edge, edge) == pairs_below(counts, edge)

  if edge > 0 {
    all_are_paired(counts, edge - 1)
    edge_moves_up(counts, edge - 1, edge)
  }
}

// Each bin gains one partner.
proof fn edge_moves_up(counts: [Count], edge: Int, until: Int) {
  require 0 <= until <= edge + 1
  decreases until
  claim paired(counts, edge + 1, until)
    == paired(counts, edge, until)
      + range_list(0, until).sum(i => count_in(counts, i) * count_in(counts, edge - i))

  if until > 0 { edge_moves_up(counts, edge, until - 1) }
}
