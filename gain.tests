expect Gain.from_db(42.5) == Gain { half_db: 85 }
expect Gain.from_db(0.0) == Gain { half_db: 0 }
expect Gain.from_db(63.5) == Gain { half_db: 127 }
expect "{Gain { half_db: 40 }}" == "20.0 dB"

test "a request is rounded to the nearest half-decibel, and down in a tie" {
  expect Gain.from_db(19.999).half_db == 40
  expect Gain.from_db(20.25).half_db == 40
  expect Gain.from_db(20.26).half_db == 41
  expect Gain.from_db(20.75).half_db == 41
  expect Gain.from_db(-0.2).half_db == 0
}

test "a gain that the hardware doesn't have is refused" {
  db = each(-0.5, 64.0, 1.0e300, F64.infinity(), -F64.infinity(), 0.0 / 0.0)
  expect Gain.from_db(db) fails GainOutOfRange { .. }
}

test "a request is refused just when it would round to a gain that's out of range" {
  expect Gain.from_db(63.75).half_db == 127 and Gain.from_db(-0.24).half_db == 0
  expect Gain.from_db(each(63.76, -0.25)) fails GainOutOfRange { .. }
}

test "every gain can be made exactly, wherever the relays were" {
  for current in 0..=7 {
    for target in 0..=127 {
      relays = choose_relays(current, target)
      expect 16 * relays + nearest_fine(relays, target) == target
    }
  }
}

test "relays that are free to move take all the gain that they can" {
  expect choose_relays(none, 15) == 0
  expect choose_relays(none, 16) == 1
  expect choose_relays(0, 127) == 7
}

test "the first relay closes at 11 dB on the way up, and opens at 4.5 dB on the way down" {
  expect choose_relays(0, 21) == 0 and choose_relays(0, 22) == 1
  expect choose_relays(1, 10) == 1 and choose_relays(1, 9) == 0
}
