// Synthetic samba drums, to play into the simulator's microphones.

pub module

import math { tau }
import random
import ./simulator { Block, sample_rate }

// A pattern has a character for each sixteenth note: X for an accent, x for a softer hit, and a dot
// for a rest. `rattle` is the share of the sound that's noise, and `ring` is how long it takes to
// die away by about two thirds.
pub table Instrument | pattern: Str       | hertz: F32 | ring: Duration | rattle: F32 {
  surdo              | "x...X...x...X..x" | 55.0       | 110ms          | 0.05
  caixa              | "XxxXxxXxXxxXxXxx" | 220.0      | 22ms           | 0.7
  repinique          | "X..XX..XX.xXX..X" | 380.0      | 35ms           | 0.3
  tamborim           | "X.X.XX.X.X.X.XX." | 800.0      | 18ms           | 0.2
}

// Where each sixteenth falls in its beat, as a percentage. Samba rushes the last two.
const swing = [0, 26, 47, 70]

pub type Tempo = Int where 1 <= it <= 1000

pub type Drummer {
  // How many samples ago the latest hit was, if there has been one.
  pub readonly since_hit: Size? = none,
  instrument: Instrument,
  beats_per_minute: Tempo,
  rng: random.Rng,
  clock: Size = 0,
  sixteenth: Size = 0,
  due: Size = 0,
  amplitude: F32 = 0.0,
}

pub fn Drummer.new(
  instrument: Instrument,
  beats_per_minute: Tempo = 140,
  seed: Int = 0,
) -> Drummer {
  Drummer { instrument, beats_per_minute, rng: random.new(seed) }
}

// Returns the next millisecond of sound. An accent peaks at about -50 dB of full scale.
pub fn Drummer.play(edit self) -> Block {
  fade = (-1.0 / (F32(@instrument.ring.float_seconds()) * F32(sample_rate))).exp()
  radians_per_sample = F32(tau) * @instrument.hertz / F32(sample_rate)
  var block: Block = [0.0; 48]
  for edit sample in block {
    if @clock >= @due { @strike() }
    @clock += 1
    age = @since_hit else continue
    @since_hit = age + 1
    @amplitude *= fade
    tone = (F32(age) * radians_per_sample).sin()
    noise = F32(@rng.float()) * 2.0 - 1.0
    sample = @amplitude * (tone + (noise - tone) * @instrument.rattle)
  }

  block
}

// Plays the note that's due, and picks the time of the next. Like a person, it's up to 4 ms late.
fn Drummer.strike(edit self) {
  note = @instrument.pattern[@sixteenth % @instrument.pattern.size]
  if note != '.' {
    @amplitude = if note == 'X' { 0.003 } else { 0.0018 }
    @since_hit = 0
  }

  @sixteenth += 1
  percent = @sixteenth / 4 * 100 + swing[@sixteenth % 4]
  @due = percent * sample_rate * 60 / (100 * @beats_per_minute) + @rng.below(4 * 48)
}
