test speed_of {
  1.0, 48_000, 48_000           => 65_536
  1.0, 0xffff_ffff, 0xffff_ffff => 65_536
  1.0, 44_100, 48_000           => 60_211
  1.0, 48_000, 44_100           => 71_332
  8.0, 0xffff_ffff, 1           => 16_777_216
  0.125, 1, 0xffff_ffff         => 256
}
