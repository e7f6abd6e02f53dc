// Why the start limit changes nothing but where its own pulses go, and the usable time.

import ../recording { Recording }
import ../waveform { Waveform }
import ./replay { State, replay }

pub proof fn replays_agree(recording: Recording, size: Int) {
  require size >= 0
  claim agrees(recording, replay(recording, size), replay(recording.without_limit(), size))
  decreases size

  if size > 0 {
    (wave, open) = (recording.wave, recording.without_limit().wave)
    (a, b) = (replay(recording, size - 1), replay(recording.without_limit(), size - 1))
    replays_agree(recording, size - 1)
    note_agrees(recording, a, b)
    tick_agrees(recording, a.note(wave), b.note(open))
  }
}

pub spec fn agrees(recording: Recording, limited: State, open: State) -> Bool {
  entries = open.entries.map(entry => recording.limited(entry))
  limited == State { ..open, entries, usable: limited.usable }
    and open.upset is :reset | :clipped | :warm_up
}

proof fn note_agrees(recording: Recording, a: State, b: State) {
  spec (wave, open) = (recording.wave, recording.without_limit().wave)

  require agrees(recording, a, b)

  claim agrees(recording, a.note(wave), b.note(open))

  sums_agree(recording)
}

proof fn tick_agrees(recording: Recording, a: State, b: State) {
  spec (wave, open) = (recording.wave, recording.without_limit().wave)

  require agrees(recording, a, b)

  claim agrees(recording, a.tick(wave), b.tick(open))
}

proof fn sums_agree(recording: Recording) {
  spec (wave, open) = (recording.wave, recording.without_limit().wave)
  claim every from: Int {
    every until: Int { wave.sum(from, until) == open.sum(from, until) }
  }
}
