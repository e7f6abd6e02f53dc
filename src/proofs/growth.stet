// Why a replay can carry on from where it was when its recording grows.

import ../recording { Recording }
import ../waveform { Waveform }
import ./replay { replay }

pub proof fn replay_of_more(recording: Recording, more: [i16], until: Int) {
  spec (size, longer) = (recording.wave.samples.size, recording.followed_by(more))

  require size <= until, every end in recording.ends { end <= size }

  claim replay(longer, until) == replay(recording, size).run(longer.wave, until)

  decreases until - size

  if size < until {
    replay_of_more(recording, more, until - 1)
  } else {
    past_is_kept(recording, more, size)
  }
}

proof fn past_is_kept(recording: Recording, more: [i16], size: Int) {
  require 0 <= size <= recording.wave.samples.size
  claim replay(recording.followed_by(more), size) == replay(recording, size)
  decreases size

  if size > 0 {
    past_is_kept(recording, more, size - 1)
    filters_are_kept(recording.wave, more, size - 1)
    (wave, longer, before) =
      (recording.wave, recording.wave.followed_by(more), replay(recording, size - 1))
    prove before.note(longer) == before.note(wave)
    prove before.note(wave).tick(longer) == before.note(wave).tick(wave)
  }
}

// Neither filter looks ahead.
proof fn filters_are_kept(wave: Waveform, more: [i16], time: Int) {
  require time < wave.samples.size

  spec (longer, due) = (wave.followed_by(more), time - wave.delay())
  claim longer.fast(time) == wave.fast(time) and longer.slow(due) == wave.slow(due)
}

pub proof fn replay_of_end(recording: Recording, size: Int) {
  require 0 <= size <= recording.wave.samples.size

  spec before = replay(recording, size)
  claim replay(recording.ended(), size)
    == if size < recording.wave.samples.size { before } else { before.end_stream(recording.wave) }

  decreases size

  if size > 0 { replay_of_end(recording, size - 1) }
}
