test between {
  1000, 2001, 0           => 1000
  1000, 2001, 32_768      => 1501
  0, -1, 32_768           => 0
  0, -1, 32_769           => -1
  -32_768, 32_767, 65_535 => 32_766
  32_767, -32_768, 65_535 => -32_767
  32_767, 32_767, 65_535  => 32_767
  -32_768, -32_768, 1     => -32_768
}
