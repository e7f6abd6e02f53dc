// Compares reports with a slow model that follows the rules' words, a bin at a time and in floats.

import random
import ../src/evidence { Finding, Verdict }
import ../src/refusal { Refusal }
import ../src/regions { Line }
import ../src/report { report }
import ../src/spectrum { Count, Rejected, Spectrum, max_count }

const sample_rate = 62.5e6

type Model { drain: Spectrum, lines: List<Line>, flank_size: Int }

fn Model.bins(self) -> List<Int> { List.filled_by(@drain.bins.size, bin => bin) }

fn Model.window(self, line: Line) -> List<Int> {
  @bins().filter(bin => line.from_ev <= bin * @drain.ev_per_bin < line.until_ev)
}

// The nearest bins to a line that are in no window, going down (-1) or up (1).
fn Model.flank(self, line: Line, direction: Int) -> List<Int> {
  listed = @lines.flat_map(other => @window(other))
  var flank = List<Int>(), bin = @window(line)[0]
  while 0 <= bin < @drain.bins.size and flank.size < @flank_size {
    if not listed.has(bin) { flank.push(bin) }
    bin += direction
  }

  flank
}

fn Model.refusal(self) -> Refusal? {
  if i128(@drain.rejected.below_range) * @drain.pair_time * 500 > @drain.usable_samples {
    return Refusal { reason: :noise }
  }

  for at, line in @lines {
    earlier = @lines[..at].flat_map(other => @window(other))
    if @window(line).is_empty() { return Refusal { reason: :empty_window, line: at } }
    if @window(line).any(bin => earlier.has(bin)) {
      return Refusal { reason: :shared_bin, line: at }
    }
  }

  at = try @lines.find_where(line => [-1, 1].any(way => @flank(line, way).size < @flank_size))
  Refusal { reason: :short_flank, line: at }
}

// Sums the straight line through two flanks with these counts.
fn Model.background(self, line: Line, below: F64, above: F64) -> F64 {
  size = F64(@flank_size)
  (x0, y0) = (F64(@flank(line, -1).sum()) / size, below / size)
  (x1, y1) = (F64(@flank(line, 1).sum()) / size, above / size)
  @window(line).sum(bin => y0 + (y1 - y0) * (F64(bin) - x0) / (x1 - x0))
}

fn Model.pair_spectrum(self) -> List<F64> {
  var pairs = List.filled(2 * @drain.bins.size, 0.0)
  for i, first in @drain.bins {
    for j, second in @drain.bins { pairs[i + j] += F64(first) * F64(second) }
  }

  pairs.map(sum => sum * @pair_share())
}

fn Model.pair_share(self) -> F64 { F64(@drain.pair_time) / @busy_samples() }

fn Model.busy_samples(self) -> F64 {
  (rejected, usable) = (@drain.rejected, F64(@drain.usable_samples))
  if rejected.pile_up == 0 or @drain.pile_up_time <= 0 { return usable }

  measured = (@drain.bins + [rejected.below_range, rejected.above_range]).sum(count => F64(count))
  piled_up = (F64(rejected.pile_up) / (measured + F64(rejected.past_limit))).log1p()
  (2.0 * F64(@drain.pile_up_time) * measured / piled_up).floor().clamp(1.0, usable)
}

// The pairs that may land in a line's window, and the background that's taken off them.
fn Model.pair_terms(self, line: Line) -> (F64, F64) {
  (window, lower, upper) = (@window(line), @flank(line, -1), @flank(line, 1))
  var gross = 0.0, below = 0.0, above = 0.0
  for bin, pairs in @pair_spectrum() {
    landings = [bin, bin + 1]
    if landings.any(landing => window.has(landing)) { gross += pairs }
    if landings.all(landing => lower.has(landing)) { below += pairs }
    if landings.all(landing => upper.has(landing)) { above += pairs }
  }

  (gross, min(below, above) / F64(@flank_size) * F64(window.size))
}

// What's added to a line's pairs for X-rays under the threshold.
fn Model.lifted(self, line: Line) -> F64 {
  var counts = 0.0, bin = @window(line)[0], spanned = 0
  while bin > 0 and spanned < @drain.threshold_micro_ev {
    bin -= 1
    counts += F64(@drain.bins[bin])
    spanned += @drain.ev_per_bin * 1_000_000
  }

  counts * @drain.bins.sum(count => F64(count)) * @pair_share()
}

// A line's gross, and the counts in each flank.
fn Model.sums(self, line: Line, counts: [F64]) -> (F64, F64, F64) {
  sums =
    [@window(line), @flank(line, -1), @flank(line, 1)].map(bins => bins.sum(bin => counts[bin]))
  (sums[0], sums[1], sums[2])
}

fn Model.check(self, line: Line, finding: Finding) {
  (gross, below, above) = @sums(line, @drain.bins.map(count => F64(count)))
  (a, b) = (@background(line, 1.0, 0.0), @background(line, 0.0, 1.0))
  background = @background(line, below, above)
  (net, error) = (gross - background, (gross + a * a * below + b * b * above).sqrt())
  largest = max(gross, max(a * below, b * above))
  seconds = F64(@drain.usable_samples) / sample_rate

  (pair_gross, pair_background) = @pair_terms(line)
  pairs = max(pair_gross - pair_background, 0.0) + @lifted(line)
  largest_pairs = max(max(pair_gross, pair_background), @lifted(line))

  expect is_near(finding.gross, gross, gross) and is_near(finding.net, net, largest)
  expect is_near(finding.background, background, max(a * below, b * above))
  expect is_near(finding.error, error, error) and is_near(finding.pairs, pairs, largest_pairs)
  expect is_near(finding.rate, net / seconds, largest / seconds)
  expect is_near(finding.rate_error, error / seconds, error / seconds)

  // The model's own rounding can't settle a tie. src/report.tests has those.
  doubt = 1e-12 * max(largest, largest_pairs)
  expect [-doubt, doubt].any(shift => finding.verdict == verdict(net + shift, pairs, error))
}

fn is_near(figure: F64, expected: F64, largest_term: F64) -> Bool {
  (figure - expected).abs() <= 1e-9 * largest_term
}

fn verdict(net: F64, pairs: F64, error: F64) -> Verdict {
  if net - pairs > 3.0 * error { return :found }
  if net > 3.0 * error { :doubtful } else { :not_found }
}

// A small, crowded spectrum, with counts of any size and lines that often touch.
fn random_model(edit rng: random.Rng) -> Model {
  (size, ev_per_bin, most) = (20 + rng.below(60), 1 + rng.below(7), 1 << rng.below(63))
  bins: List<Count> =
    List.filled_by(size, _ => rng.below(if rng.chance(0.2) { most } else { most / 50 + 2 }))
  longest = if rng.chance(0.5) { most } else { min(most, max_count / 1000) * 1000 }
  usable_samples = 1 + rng.below(longest)
  var drain = Spectrum { bins, ev_per_bin, pair_time: 1 + rng.below(3), usable_samples }
  if rng.chance(0.5) {
    drain.threshold_micro_ev = rng.below(30) * 1_000_000 + rng.between(-1, 1)
  }

  drain.pile_up_time = rng.between(-1, 3)
  drain.rejected = Rejected {
    pile_up: rng.below(most),
    below_range: if rng.chance(0.3) { rng.below(usable_samples / 500 + 2) } else { 0 },
    above_range: rng.below(most),
    past_limit: rng.below(most),
  }

  var lines = List<Line>(), ev = rng.below(15 * ev_per_bin)
  for _ in 0..=rng.below(7) {
    until_ev = ev + ev_per_bin + rng.below(4 * ev_per_bin) - Int(rng.chance(0.1))
    lines.push(Line { from_ev: ev, until_ev })
    ev = until_ev + rng.below(3 * ev_per_bin) - Int(rng.chance(0.1)) * ev_per_bin
  }

  rng.shuffle(edit lines)
  Model { drain, lines, flank_size: 1 + rng.below(6) }
}

// Returns the name of each verdict, or of the reason for a refusal.
fn compare(edit rng: random.Rng) -> List<Text> {
  model = random_model(edit rng)
  findings = report(model.drain, sample_rate, model.flank_size, model.lines) catch refusal {
    expect model.refusal() == refusal
    return [refusal.reason.name]
  }

  expect model.refusal() is none and findings.size == model.lines.size
  for at, line in model.lines { model.check(line, findings[at]) }

  var order = List.filled_by(findings.size, at => at)
  rng.shuffle(edit order)
  reordered = report(model.drain, sample_rate, model.flank_size, order.map(at => model.lines[at]))
  expect reordered == order.map(at => findings[at])
  findings.map(finding => Text(finding.verdict.name))
}

test "a report agrees with the model, in any order of its lines" (seed: u32) {
  var rng = random.new(seed)
  _ = compare(edit rng)
}

test "a report agrees with the model on spectra that meet every outcome" {
  var rng = random.new(1), outcomes = List<Text>()
  for _ in 0..500 { outcomes += compare(edit rng) }
  for name in [
    "found", "doubtful", "not_found", "empty_window", "shared_bin", "short_flank", "noise",
  ] {
    expect outcomes.count(outcome => outcome == name) >= 5
  }
}
