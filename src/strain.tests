import ./pitch { Tone }
import ./range { Range, Ranges, VoiceRanges }

// The outer range is two semitones wider at each end.
fn comfortable_in(lowest: Int, highest: Int) -> Ranges {
  Ranges {
    comfortable: Range { lowest, highest },
    outer: Range { lowest: lowest - 2, highest: highest + 2 },
  }
}

// Returns the strain of a chord that lasts for a breve, with its times in whole notes.
fn strain_of_breve(semitones: [Int]) -> (Int, Int, Int) {
  ranges = VoiceRanges {
    own: comfortable_in(40, 70),
    upper: comfortable_in(50, 66),
    lower: comfortable_in(44, 60),
  }

  chord = semitones.map(semitone => Tone { step: 0, semitone })
  var gauge = Gauge(0)
  _ = gauge.add(Sound { pitches: ranges.leeways(chord), length: 2 * whole_note, bar_number: 1 })
  Strain { unreachable, long_high, uncomfortable } = gauge.strain
  (unreachable, long_high / whole_note, uncomfortable / whole_note)
}

test strain_of_breve {
  []               => (0, 0, 0)
  // Each of these suits one half, and only in a chord does the other have something else to sing.
  [44]             => (1, 0, 2)
  [66]             => (1, 2, 2)
  [44, 66]         => (0, 0, 0)
  [66, 44]         => (0, 0, 0)
  // The pitches between go by the voice's own ranges.
  [45, 66, 44, 65] => (0, 0, 0)
  [44, 72, 73]     => (1, 2, 2)
  // One half is enough to make a chord high.
  [61, 66]         => (0, 2, 2)
  // Each pitch counts, but the length counts once.
  [20, 30, 80, 90] => (4, 2, 2)
}
