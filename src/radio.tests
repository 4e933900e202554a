fn channels(band: Band, width: Width) -> List<Int> {
  var found = List<Int>()
  for channel in 1..=233 {
    if (Setting { band, channel, width }).exists() { found.push(channel) }
  }

  found
}

test "the channels are those of 802.11" {
  expect channels(:ghz_2_4, 20) == [1, 2, 3, 4, 5, 6, 7, 8, 9, 10, 11, 12, 13]
  expect channels(:ghz_2_4, 40) == [3, 4, 5, 6, 7, 8, 9, 10, 11]
  expect channels(:ghz_2_4, 80) == []
  expect channels(:ghz_5, 20).size == 28
  expect channels(:ghz_5, 40) == [38, 46, 54, 62, 102, 110, 118, 126, 134, 142, 151, 159, 167, 175]
  expect channels(:ghz_5, 80) == [42, 58, 106, 122, 138, 155, 171]
  expect channels(:ghz_5, 160) == [50, 114, 163]
  expect channels(:ghz_6, 20).size == 59
  expect channels(:ghz_6, 160) == [15, 47, 79, 111, 143, 175, 207]
}

expect Setting { band: :ghz_5, channel: 42, width: 80 }.parts() == [36, 40, 44, 48]

fn in_2_4(channel: Channel, width: Width = 20) -> Setting {
  Setting { band: :ghz_2_4, channel, width }
}

fn in_5(channel: Channel, width: Width = 20) -> Setting { Setting { band: :ghz_5, channel, width } }

test "2.4 GHz channels overlap less as they move apart" {
  expect List.filled_by(7, i => overlap(in_2_4(1), in_2_4(1 + i))) == [22, 17, 12, 7, 2, 0, 0]
  expect overlap(in_2_4(3, 40), in_2_4(6)) == 17
}

test "a wide channel overlaps its parts and nothing beside them" {
  expect overlap(in_5(42, 80), in_5(48)) == 20
  expect overlap(in_5(42, 80), in_5(38, 40)) == 40
  expect overlap(in_5(42, 80), in_5(52)) == 0
  expect overlap(in_5(36), in_5(40)) == 0
}

expect overlap(in_2_4(1), Setting { band: :ghz_6, channel: 1, width: 20 }) == 0
