// The reports and the parts that a list doesn't show.
test adds_up {
  0, 0  => true
  1, 1  => true
  9, 2  => true
  1, 0  => false
  -1, 0 => false
  0, 1  => false
  1, 2  => false
  0, -1 => false
}
