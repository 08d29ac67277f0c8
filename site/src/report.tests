expect on_lawns(Lawns { percent: 33, percent_near_walks: 0, percent_elsewhere: 37 })
  == "They left 33% of the marsh as lawn: 0% of the ground near your usual walks, and 37% of the rest."

expect on_lawns(Lawns { percent: 33, percent_near_walks: none, percent_elsewhere: 33 })
  == "They left 33% of the marsh as lawn. You had no usual walks."

test on_flushes {
  0 => "You never put them to flight."
  1 => "You put them to flight once."
  2 => "You put them to flight 2 times."
}
