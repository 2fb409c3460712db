test "an output is written with a point or a comma" {
  expect Enough.read(each("180", "180.0", "0180,0")) == Enough { tenths: 1800 }
  expect Enough.read(each("0.1", "0,1")) == Enough { tenths: 1 }
}

test "anything else isn't one" {
  expect Enough.read(
    each("", "0", "0.0", "-1", "+1", "1.", ".5", "1.25", "1,000", "1e3", "1.x", "1..")
  ) is none
}

test "it's the printed output that has to be enough" {
  expect Enough { tenths: 1800 }.slowest_pace() == 2000
  expect Enough { tenths: 2571 }.is_met_at(1400) and not Enough { tenths: 2572 }.is_met_at(1400)
}
