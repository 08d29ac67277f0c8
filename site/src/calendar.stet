// How time passes, from a tick to a year. Each month passes as a single day, from one midnight to
// the next.

// A tick is one step of the world.
pub const ticks_per_second = 60
pub const tick_seconds: F32 = 1.0 / ticks_per_second

pub table Month | title: Str | seconds: Size | has_geese: Bool {
  october       | "October"  | 120           | true
  november      | "November" | 80            | true
  december      | "December" | 75            | true
  january       | "January"  | 75            | true
  february      | "February" | 80            | true
  march         | "March"    | 90            | true
  april         | "April"    | 45            | false
  summer        | "Summer"   | 32            | false
}

claim every month: Month { month.has_geese == (month is not :april | :summer) }

// What the time of day and year tells a flock to do.
pub type Urge = feed | roost | migrate

// `winter` counts from 1, and `ticks` from the start of the month.
pub data Date { winter: Int = 1, month: Month = :october, ticks: Size = 20 * ticks_per_second }
  where ticks < month.seconds * ticks_per_second

spec fn month_after(month: Month) -> Month {
  match month {
    :october => :november
    :november => :december
    :december => :january
    :january => :february
    :february => :march
    :march => :april
    :april => :summer
    :summer => :october
  }
}

pub fn Date.step(edit self) {
  spec was = old self
  spec is_month_over = was.ticks + 1 == was.month.seconds * ticks_per_second
  claim if is_month_over { @month == month_after(was.month) and @ticks == 0 }
  claim if not is_month_over { @month == was.month and @ticks == was.ticks + 1 }
  claim @winter == was.winter + if is_month_over and @month == :october { 1 } else { 0 }
  claim was.is_last_tick_of_winter() == (was.month == :march and @month == :april)
  claim was.is_last_tick_of_summer() == (was.month == :summer and @month == :october)

  @ticks += 1
  if @ticks < @month.seconds * ticks_per_second { return }
  if @month == :summer { @winter += 1 }
  (@month, @ticks) = (Month.all[(Int(@month) + 1) % Month.all.size], 0)
}

pub fn Date.is_last_tick_of_winter(self) -> Bool {
  @month == :march and @ticks == @month.seconds * ticks_per_second - 1
}

pub fn Date.is_last_tick_of_summer(self) -> Bool {
  @month == :summer and @ticks == @month.seconds * ticks_per_second - 1
}

pub fn Date.seconds_gone(self) -> F32 { F32(@ticks) * tick_seconds }
pub fn Date.seconds_left(self) -> F32 { F32(@month.seconds) - @seconds_gone() }

// This runs from 0.0 to 1.0, and is 0.5 at noon.
pub fn Date.time_of_day(self) -> F32 { @seconds_gone() / F32(@month.seconds) }

// How many months have passed since October began.
pub fn Date.season(self) -> F32 { F32(Int(@month)) + @time_of_day() }

pub fn Date.urge(self) -> Urge {
  is_before_dawn = @seconds_gone() < 5
  if @month == :april and is_before_dawn { return :roost }
  if not @month.has_geese { return :migrate }

  // The geese fly south through the night, and are in time for October's first morning.
  if @seconds_left() < 11 or (is_before_dawn and @month != :october) { :roost } else { :feed }
}
