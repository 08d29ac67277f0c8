// What the proofs need to know about counting geese: the fat, the thin and those that come back.
part of migration

// In a line that has the fattest first, the thin are all at the end.
proof fn thin_come_last(line: [Goose]) {
  require every later in 0..line.size {
    every earlier in 0..later { line[earlier].grazer.reserves >= line[later].grazer.reserves }
  }

  claim every place, goose in line { is_thin(goose) == (place >= line.size - line.count(is_thin)) }

  if line.size > 0 { thin_come_last(line[..line.size - 1]) }
}

pub proof fn same_reserves_same_outlook(geese: [Goose], others: [Goose]) {
  require geese.size == others.size
  require every place, goose in geese { goose.grazer.reserves == others[place].grazer.reserves }
  claim Outlook.of(geese) == Outlook.of(others)
}

// The geese that left were divided into `back` and `gone`, and the first of those are now `grown`.
proof fn totals_carry_over(left: [Goose], back: [Goose], gone: [Goose], grown: [Goose]) {
  require is_permutation(back + gone, left)
  require grown.size == back.size, every place, goose in grown { goose.is_back_as(back[place]) }
  claim grown.sum(goose => goose.grazer.eaten) + gone.sum(goose => goose.grazer.eaten)
    == left.sum(goose => goose.grazer.eaten)
  claim grown.count(goose => goose.is_young) == 0
  claim every number: Int {
    grown.count(goose => goose.number == number) <= left.count(goose => goose.number == number)
  }

  prove grown.sum(goose => goose.grazer.eaten) == back.sum(goose => goose.grazer.eaten)
  prove every number: Int {
    grown.count(goose => goose.number == number) == back.count(goose => goose.number == number)
  }
}
