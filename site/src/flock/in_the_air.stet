// How a flock takes off, flies and lands, and what that costs its geese.
part of flock

const roost_y = -8
const the_north = vec2(-100, -12)

fn Flock.follow_urge(edit self, marsh: Marsh, around: Surroundings) {
  here = @site()
  goal = match around.urge {
    :feed => sites.best(here.radius, [around.walker.at, around.rival], marsh, around.habits).center
    :roost => vec2(@roost_x, roost_y)
    :migrate => the_north
  }

  if @urge == :migrate { @flushes = 0 }
  @take_off(goal, goal - here.center, goal)
  @urge = around.urge
}

// The birds peel off one after another, beginning with those that are nearest to `first`.
fn Flock.take_off(edit self, first: Vec2, heading: Vec2, goal: Vec2) {
  claim @activity is :flying(_) and is_each(@geese, old @geese, has_taken_off)

  site = @site()
  @flights += 1
  @begin(:flying(Flight.new(site.center, heading, goal)))

  nearest = (first - site.center).length() - site.radius
  for edit goose in @geese {
    goose.footing = :leaving((((goose.at - first).length() - nearest) * 1.6).to_int_clamped(0, 50))
  }
}

fn Flock.fly(edit self, take flight: Flight) {
  claim is_each(@geese, old @geese, may_have_flown)

  flight.step()
  count = @geese.size

  // On the water, a flock settles in a long, thin raft.
  shape = if @urge == :feed { vec2(1, 1) } else { vec2(1.7, 0.36) }

  // The places change hands on each flight, so the same birds don't always land at the edge. That
  // takes a stride that has no factor in common with their number.
  stride = if count % 31 == 0 { 37 } else { 31 }
  for index, edit goose in @geese {
    place = (index + @flights * stride) % count
    goose.fly_to(flight.station(place, place_in_flock(place, count) * shape))
  }

  @activity = :flying(flight)
  if @geese.all(goose => goose.footing == :standing) {
    @begin(if @urge == :feed { :grazing } else { :resting })
  }
}

fn Flock.pay_for_flying(edit self) {
  claim is_each(@geese, old @geese, has_paid_for_flying) and @eaten() == old @eaten()

  for edit goose in @geese {
    if goose.footing == :airborne { goose.grazer.burn_a_blade() }
  }
}
