expect on_lawns(Lawns { percent: 33, percent_near_walks: 0, percent_elsewhere: 37 })
  == "They left 33% of the marsh as lawn: 0% of the ground near your usual walks, and 37% of the rest."

expect on_lawns(Lawns { percent: 33, percent_near_walks: none, percent_elsewhere: 33 })
  == "They left 33% of the marsh as lawn. You had no usual walks."

test on_flushes {
  0 => "You never put them to flight."
  1 => "You put them to flight once."
  2 => "You put them to flight 2 times."
}

const good_winter = Outlook { geese: 140, fat: 53, thin: 0, returning: 166, young: 26 }
const hard_winter = Outlook { geese: 140, fat: 1, thin: 29, returning: 111, young: 0 }

expect on_leaving(good_winter) == "Of 140 geese, 53 left fat and 0 thin."
expect on_leaving(hard_winter) == "Of 140 geese, 1 left fat and 29 thin."
expect on_returning(good_winter) == "166 will be back in October, 26 of them young."
expect on_returning(hard_winter) == "111 will be back in October, with no young."
