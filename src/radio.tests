fn channels(band: Band, width: Width) -> List<Int> {
  var found = List<Int>()
  for channel in 1..=233 {
    if (Setting { band, channel, width }).exists() { found.push(channel) }
  }

  found
}

test "the channels are those of 802.11" {
  expect channels(:ghz_2_4, 20) == [1, 2, 3, 4, 5, 6, 7, 8, 9, 10, 11, 12, 13]
  expect channels(:ghz_2_4, 40) == [3, 4, 5, 6, 7, 8, 9, 10, 11]
  expect channels(:ghz_2_4, 80) == []
  expect channels(:ghz_5, 20).size == 28
  expect channels(:ghz_5, 40) == [38, 46, 54, 62, 102, 110, 118, 126, 134, 142, 151, 159, 167, 175]
  expect channels(:ghz_5, 80) == [42, 58, 106, 122, 138, 155, 171]
  expect channels(:ghz_5, 160) == [50, 114, 163]
  expect channels(:ghz_6, 20).size == 59
  expect channels(:ghz_6, 160) == [15, 47, 79, 111, 143, 175, 207]
}

expect Setting { band: :ghz_5, channel: 42, width: 80 }.parts() == [36, 40, 44, 48]
