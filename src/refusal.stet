// Why a report wasn't made.

// What was wrong. A report is refused for the first of these that applies, except that noise comes
// just after no usable time, and that an empty window and a shared bin are looked for together, a
// line at a time.
pub table BadReport | rule: Str {
  sample_rate       | "sample_rate must be from 1 to 10000000000"
  flank_size        | "flank_size must be from 1 to 1024"
  line_count        | "there must be from 1 to 128 lines"
  ev_per_bin        | "the drain's ev_per_bin must be from 1 to 1000000"
  bin_count         | "the drain must have from 1 to 1048576 bins"
  pair_time         | "the drain's pair_time must be at least 1"
  no_usable_time    | "the drain has no usable time"
  empty_window      | "its window is empty"
  shared_bin        | "its window shares a bin with an earlier line's"
  short_flank       | "it doesn't have two full flanks"
  noise             | "noise may be setting off pulses, so raise the pulse threshold"
}

pub data Refusal {
  reason: BadReport,

  // The position of the line that's at fault, counting from 0, if one is.
  line: Int? = none,
}

// Says what was wrong, and with which line.
export fn Refusal.message(self) -> Text {
  if @line is some(line) { "lines[{line}]: {@reason.rule}" } else { @reason.rule }
}
