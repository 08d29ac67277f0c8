// The sentences of the report that's shown when the geese have gone.
import ./lawns { Lawns }
import ./migration { Outlook }

pub fn on_lawns(lawns: Lawns) -> Text {
  spec whole = "They left {lawns.percent}% of the marsh as lawn"
  spec rest = "and {lawns.percent_elsewhere}% of the rest."
  claim result == match lawns.percent_near_walks {
    none => "{whole}. You had no usual walks."
    some(near) => "{whole}: {near}% of the ground near your usual walks, {rest}"
  }

  opening = "They left {lawns.percent}% of the marsh as lawn"
  percent = lawns.percent_near_walks else return "{opening}. You had no usual walks."
  "{opening}: {percent}% of the ground near your usual walks, "
    + "and {lawns.percent_elsewhere}% of the rest."
}

pub fn on_flushes(flushes: Int) -> Text {
  match flushes {
    0 => "You never put them to flight."
    1 => "You put them to flight once."
    else => "You put them to flight {flushes} times."
  }
}

pub fn on_leaving(outlook: Outlook) -> Text {
  "Of {outlook.geese} geese, {outlook.fat} left fat and {outlook.thin} thin."
}

pub fn on_returning(outlook: Outlook) -> Text {
  young = if outlook.young == 0 { "with no young" } else { "{outlook.young} of them young" }
  "{outlook.returning} will be back in October, {young}."
}
