test size_class {
  0           => 0
  1           => 1
  2           => 2
  3           => 2
  4           => 3
  1023        => 10
  1024        => 11
  0xffff_ffff => 32
}
