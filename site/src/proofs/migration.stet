// What the proofs need to know about counting the fat and the thin.
part of migration

// In a line that has the fattest first, the thin are all at the end.
proof fn thin_come_last(line: [Goose]) {
  require every later in 0..line.size {
    every earlier in 0..later { line[earlier].grazer.reserves >= line[later].grazer.reserves }
  }

  claim every place, goose in line { is_thin(goose) == (place >= line.size - line.count(is_thin)) }

  if line.size > 0 { thin_come_last(line[..line.size - 1]) }
}

pub proof fn same_reserves_same_outlook(geese: [Goose], others: [Goose]) {
  require geese.size == others.size
  require every place, goose in geese { goose.grazer.reserves == others[place].grazer.reserves }
  claim Outlook.of(geese) == Outlook.of(others)
}
