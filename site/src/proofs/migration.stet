// What the proofs need to know about counting geese.
part of migration

// In a line that has the fattest first, the thin are all at the end.
proof fn thin_come_last(line: [Goose]) {
  require every later in 0..line.size {
    every earlier in 0..later { line[earlier].grazer.reserves >= line[later].grazer.reserves }
  }

  claim every place, goose in line { is_thin(goose) == (place >= line.size - line.count(is_thin)) }

  if line.size > 0 { thin_come_last(line[..line.size - 1]) }
}

pub proof fn same_reserves_same_outlook(geese: [Goose], others: [Goose]) {
  require geese.size == others.size
  require every place, goose in geese { goose.grazer.reserves == others[place].grazer.reserves }
  claim Outlook.of(geese) == Outlook.of(others)

  counts_agree(geese, others, is_fat)
  counts_agree(geese, others, is_thin)
}

pub proof fn counts_agree(geese: [Goose], others: [Goose], is_counted: fn(Goose) -> Bool) {
  require geese.size == others.size
  require every place, goose in geese { is_counted(goose) == is_counted(others[place]) }
  claim geese.count(is_counted) == others.count(is_counted)

  if geese.size > 0 { counts_agree(geese[1..], others[1..], is_counted) }
}
