// Changes the gain on a playing bateria: first on one drum, without the driver and with it, and
// then on 48 at once.
import ../drums { Drummer, Instrument }
import ../preamp { Driver, Gain }
import ../simulator { Block, Preamp, Rack }

const bars: List<Text> = ["▁", "▂", "▃", "▄", "▅", "▆", "▇", "█"]

// Draws 4 ms of output to a character, and 6 dB to a step.
fn picture(samples: [F32]) -> Text {
  var line = ""
  for chunk in samples.chunks(4 * 48) {
    var peak = F32(0)
    for sample in chunk { peak = peak.max_ignoring_nan(sample.abs()) }
    line.add(if peak == 0.0 { " " } else { bars[(8.0 + peak.log2()).to_int_clamped(0, 7)] })
  }

  line
}

type Band { driver: Driver, rack: Rack, drummers: List<Drummer> }

// Starts the drummers, and gives the driver three seconds to set up and learn their rhythms.
fn Band.new(instruments: [Instrument], db: F64) -> Band {
  var band = Band {
    driver: Driver.new(instruments.size),
    rack: Rack.new(instruments.size),
    drummers: List.filled_by(
      instruments.size,
      index => Drummer.new(instruments[index], seed: index),
    ),
  }

  for channel in 0..instruments.size { band.driver.set_gain(channel, Gain.from_db(db)) }
  for _ in 0..3000 { _ = band.play() }
  band
}

// Plays for a millisecond, and returns each channel's output.
fn Band.play(edit self) -> List<Block> {
  var blocks = List<Block>()
  for edit drummer in @drummers { blocks.push(drummer.play()) }
  @rack.run(edit @driver, edit blocks)
  blocks
}

fn report(title: Str, output: [F32], loudest: Int, preamp: Preamp) {
  Console.print("  {title}: up to {loudest / 2} dB, with {preamp.clicks} samples of clicks")
  Console.print("  {picture(output)}")
}

fn without_the_driver(band: Band) {
  var preamp = copy band.rack.preamps[0], drummer = copy band.drummers[0]
  var output = List<F32>(), loudest = 0
  for ms in 0..320 {
    if ms == 20 {
      preamp.receive(:relays(5))
      preamp.receive(:fine(0))
    }

    var block = drummer.play()
    preamp.amplify(edit block)
    output.extend(block)
    if preamp.loudest is some(half_db) { loudest = max(loudest, half_db) }
  }

  report("Switching the relays at once", output, loudest, preamp)
}

fn with_the_driver(edit band: Band) {
  var output = List<F32>(), loudest = 0, frames = List<Text>()
  for ms in 0..320 {
    if ms == 20 { band.driver.set_gain(0, Gain.from_db(40.0)) }
    sent = band.rack.frames_sent
    output.extend(band.play()[0])
    if band.rack.preamps[0].loudest is some(half_db) { loudest = max(loudest, half_db) }
    if band.rack.frames_sent > sent and band.rack.latest_frame is some(frame) {
      frames.push("{frame.command} at {ms} ms")
    }
  }

  report("With the driver", output, loudest, band.rack.preamps[0])
  Console.print("  {frames.join(", ")}")
}

fn whole_band() {
  var band = Band.new(List.filled_by(48, index => Instrument.all[index % 4]), 28.0)
  (start, sent) = (band.rack.now, band.rack.frames_sent)

  // A slip of the hand on every channel is put right before the bus has sent any of it.
  for channel in 0..48 {
    band.driver.set_gain(channel, Gain.from_db(63.0))
    band.driver.set_gain(channel, Gain.from_db(36.0 + F64(channel % 16) / 2.0))
  }

  var muted_for = [0; 48], longest_mute = 0, cut_hits = 0, settled = 0
  while settled < 48 {
    _ = band.play()
    settled = 0
    for channel, preamp in band.rack.preamps {
      if preamp.is_muted { muted_for[channel] += 1 }
      longest_mute = max(longest_mute, muted_for[channel])
      is_hit = band.drummers[channel].since_hit is some(age) and age <= 48
      if is_hit and not preamp.is_fully_open() { cut_hits += 1 }
      if band.driver.is_settled(channel, band.rack.now) { settled += 1 }
    }
  }

  clicks = band.rack.preamps.sum(preamp => preamp.clicks)
  Console.print("  Done in {band.rack.now - start} and {band.rack.frames_sent - sent} frames")
  Console.print("  Longest mute: {longest_mute} ms. Hits cut: {cut_hits}. Clicks: {clicks}")
}

fn main() {
  Console.print("A caixa goes from 28 to 40 dB, at the 20 ms mark")
  var band = Band.new([:caixa], 28.0)
  without_the_driver(band)
  with_the_driver(edit band)

  Console.print("\n48 drums get new gains at once")
  whole_band()
}
