fn added(heard: i16, figure: Figure?, sent: i8) -> Int {
  price((i32(heard) - sent).abs(), noise_of(figure))
}

test added {
  100, 13, 100       => 0
  100, 13, 90        => 9_927_300
  100, 13, 110       => 9_927_300
  100, 13, 23        => 588_589_617
  100, none, 90      => 100
  -32_768, none, 127 => 1_082_081_025
  32_767, none, -128 => 1_082_081_025
  32_767, 1, 0       => 603_979_776
  32_767, 4096, 0    => 603_979_776
  100, 0, 99         => 16_777_216
  100, 65_535, 90    => 100
}

test "a gap of over six figures adds no more than one of six" {
  for sent in -128..=22 { expect added(100, 13, i8(sent)) == 603_976_932 }
}

test "a figure of 0 counts as 1, and any over 4,096 as 4,096" (heard: i16, sent: i8) {
  expect added(heard, 0, sent) == added(heard, 1, sent)
  expect added(heard, each(4097, 65_535), sent) == added(heard, 4096, sent)
}

test "the loudest levels add a bounded amount, whatever their figure" {
  for figure in 0..=65_535 {
    expect 0 < added(-32_768, Figure(figure), 127) <= 36 * (1 << 24)
  }
}
