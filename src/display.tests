test number {
  0xfe, :one, :unsigned                 => "254"
  0xfe, :one, :signed                   => "-2"
  0x3dcc_cccd, :four, :float            => "0.1"
  0x8000_0000, :four, :float            => "-0"
  0x7fc0_0001, :four, :float            => "NaN(0x7fc00001)"
  0x3ff8_0000_0000_0000, :eight, :float => "1.5"
}

test quoted {
  "Épée"             => `"Épée"`
  `a "b" \c`         => `"a \"b\" \\c"`
  "a\n\\\"\u{1b}[2J" => `"a\n\\\"\x1b[2J"`
  [0xe9, 'p']        => `"\xe9p"`
}
