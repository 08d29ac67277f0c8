test from_walker {
  29, true  => 0
  28, true  => 40
  28, false => 0
  14, false => 82
  2, false  => 100
}

test is_startling {
  40, Fright {}                        => true
  9, Fright {}                         => false
  37, Fright { strength: 40, age: 30 } => false
  90, Fright { strength: 40, age: 30 } => true
}

expect call_after(Fright { strength: 40, age: 0 }) == 0
expect call_after(Fright { strength: 40, age: 15 }) == 37
