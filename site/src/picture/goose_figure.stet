// A barnacle goose, seen from the side. In a figure, x runs toward the bill and y up from the feet.
import math { tau }
import shading {
  Quad, Rgb, Rgba, Vec2, abs, black, direction, fract, mix, rgb, sin, smoothstep, vec2,
}
import ../goose { Goose }
import ./light { Light }
import ./pose { Pose }
import ./shapes { Paint, ellipse, limb }
import ./view { View, coverage }

const cream = rgb(0.95, 0.9, 0.78)

// `dark` is for the neck, breast, tail and legs, and `pale` for the belly and the feathers' tips.
data Feathers { dark: Rgb, pale: Rgb, wing: Rgb }

const grown_feathers = Feathers {
  dark: rgb(0.008, 0.009, 0.014),
  pale: rgb(0.85, 0.86, 0.86),
  wing: rgb(0.2, 0.24, 0.31),
}

// The brown is far darker than straw, and the belly far paler, so tall grass can't hide them.
const young_feathers = Feathers {
  dark: rgb(0.005, 0.003, 0.002),
  pale: rgb(1, 0.97, 0.94),
  wing: rgb(0.11, 0.032, 0.007),
}

// A young goose is this much of the size of a grown one.
const young_size = 0.74

const quad_radius = 1.9
const ripple_ticks = 45
const wingbeat_ticks = 22

// A swimming goose sits this deep in the water.
const draft = 0.5

// `altitude` is the height of the feet, so it's negative for a goose that's afloat. `ripple` runs
// from 0.0 to 1.0 just after a fright, `wingbeat` is an angle, and `belly` runs from 0.0 to 1.0 as
// the reserves grow.
pub data GooseFigure {
  number: Int,
  at: Vec2,
  facing: F32,
  pose: Pose,
  step: F32,
  ripple: F32,
  altitude: F32,
  wingbeat: F32,
  belly: F32,
  is_young: Bool,
}

pub fn GooseFigure.of(goose: Goose) -> GooseFigure {
  GooseFigure {
    number: goose.number,
    at: goose.at,
    facing: goose.facing,
    pose: Pose.of(goose),
    step: if goose.footing == :airborne { 0 } else { sin(goose.stride * 7) },
    ripple: min(F32(goose.grazer.head.last_fright.age) / ripple_ticks, 1),
    altitude: if goose.is_afloat() { -draft * size_for(goose.is_young) } else { goose.altitude },
    wingbeat: F32(goose.clock % wingbeat_ticks) / wingbeat_ticks * tau,
    belly: belly_for(goose.grazer.reserves),
    is_young: goose.is_young,
  }
}

fn size_for(is_young: Bool) -> F32 {
  if is_young { young_size } else { 1 }
}

pub fn GooseFigure.size(self) -> F32 { size_for(@is_young) }

pub fn GooseFigure.is_in_the_air(self) -> Bool { @altitude > 0 }
fn GooseFigure.is_afloat(self) -> Bool { @altitude < 0 }

// The order in which geese are drawn, so each covers those before it.
pub fn far_to_near(geese: [Goose]) -> List<GooseFigure> {
  geese.map(GooseFigure.of).sorted_by(goose => goose.at.y + goose.altitude * 4)
}

// A belly fills out fastest between thin and fat, where the difference matters.
fn belly_for(reserves: Size) -> F32 { smoothstep(0, 26_000, F32(reserves)).powi(2) }

pub fn GooseFigure.quad(self, view: View) -> Quad {
  Quad.square(view.project(@at, altitude: @altitude + 1), quad_radius)
}

pub fn GooseFigure.color_at(self, place: Vec2, view: View, light: Light) -> Rgba {
  @unlit_at(place, view) * light.falling_on(@at).opaque()
}

// The goose that's seen at this place in the picture, of figures that run from far to near.
pub fn in_front_at(place: Vec2, figures: [GooseFigure], view: View) -> read GooseFigure? {
  figures.last_where(figure => figure.covers(place, view))
}

// Most geese are nowhere near, so they needn't be painted to find out.
fn GooseFigure.covers(self, place: Vec2, view: View) -> Bool {
  abs(place.x - @at.x) < quad_radius and @unlit_at(place, view).a > 0.5
}

fn GooseFigure.unlit_at(self, place: Vec2, view: View) -> Rgba {
  at = (place - view.project(@at, altitude: @altitude)) * vec2(@facing, -1) / @size()
  var paint = Paint { size: view.pixel / @size() }
  if @is_in_the_air() { @paint_open_wing(edit paint, at - vec2(0.25, 0.1), 0.5) }
  if @altitude < 2 { @paint_legs(edit paint, at) }
  @paint_body(edit paint, at)
  @paint_neck_and_head(edit paint, at)
  if @is_in_the_air() { @paint_open_wing(edit paint, at, 1.3) }
  above_water = if @is_afloat() { coverage(draft - at.y, paint.size) } else { 1 }
  paint.color * above_water
}

fn GooseFigure.feathers(self) -> Feathers {
  if @is_young { young_feathers } else { grown_feathers }
}

fn GooseFigure.paint_legs(self, edit paint: Paint, at: Vec2) {
  for leg in 0..2 {
    foot = vec2(@step * (F32(leg) - 0.5) * 0.44, 0.03)
    shin = limb(at, vec2(foot.x * 0.3, 0.45), foot, 0.04, 0.03)
    paint.add(min(shin, limb(at, foot, foot + vec2(0.16, 0), 0.03, 0.025)), @feathers().dark)
  }
}

// The body is laid out around its middle, and leans about that.
const body_middle = vec2(0, 0.72)
fn GooseFigure.lean(self) -> F32 { @pose.pitch - @step * 0.03 }

// The folded wing lies along the back, and tapers from its root to its tip.
fn GooseFigure.wing_root(self) -> Vec2 { vec2(0.08, 0.15 + @belly * 0.17) }
const wing_tip = vec2(-0.86, 0.24)
const wing_root_radius = 0.25
const wing_tip_radius = 0.035

// A place in the picture that's just inside the outline of the back. `along` runs from 0.0 at the
// shoulders to 1.0 at the tail.
pub fn GooseFigure.back_at(self, along: F32, view: View) -> Vec2 {
  radius = mix(wing_root_radius, wing_tip_radius, along)
  on_wing = @wing_root().mix(wing_tip, along) + vec2(0, radius - 0.02)
  at = body_middle + on_wing.rotate(direction(@lean()))
  view.project(@at, altitude: @altitude) + at * vec2(@facing, -1) * @size()
}

fn GooseFigure.paint_body(self, edit paint: Paint, place: Vec2) {
  at = (place - body_middle).rotate(direction(-@lean()))
  rump = limb(at, vec2(-0.3, 0), vec2(-0.85, 0.1), 0.31, 0.08)
  girth = vec2(0.66, 0.33) + vec2(0.2, 0.3) * @belly
  trunk = min(ellipse(at, vec2(0, 0.03 - @belly * 0.11), girth), rump)
  breast = max(trunk, 0.36 - at.x - at.y * 0.15)
  tail = limb(at, vec2(-0.8, 0.11), vec2(-1.08, 0.15), 0.09, 0.025)
  folded_wing = limb(at, @wing_root(), wing_tip, wing_root_radius, wing_tip_radius)
  feathers = @feathers()
  paint.add(tail, feathers.dark)
  paint.add(trunk, feathers.pale * (0.62 + smoothstep(-0.4, -0.1, at.y) * 0.38))
  paint.add(breast - 0.01, feathers.dark)
  paint.add(folded_wing, feathers.folded_wing_at(at, paint.size))
}

// The tip lags behind the wrist, which makes the wing look supple.
fn GooseFigure.paint_open_wing(self, edit paint: Paint, at: Vec2, brightness: F32) {
  shoulder = vec2(0, 0.88)
  wrist = shoulder + vec2(0.12, sin(@wingbeat) * 0.8)
  tip = wrist + vec2(-0.65, sin(@wingbeat - 0.6) * 0.9)
  feathers = @feathers()
  paint.add(limb(at, wrist, tip, 0.27, 0.04), feathers.wing.mix(feathers.dark, 0.75) * brightness)
  paint.add(limb(at, shoulder, wrist, 0.33, 0.27), feathers.wing * brightness)
}

// Each row of feathers darkens toward a pale tip. From afar the rows would shimmer, so they blur.
fn Feathers.folded_wing_at(self, at: Vec2, pixel: F32) -> Rgb {
  row = fract((-at.x + (at.y - 0.2).powi(2) * 2) * 5.5)
  @wing
    .mix(@dark, smoothstep(0.35, 0.7, row))
    .mix(@pale, smoothstep(0.14, 0.02, abs(row - 0.85)))
    .mix(@wing, smoothstep(0.02, 0.12, pixel))
    .mix(@dark, smoothstep(-0.55, -0.75, at.x))
}

fn GooseFigure.paint_neck_and_head(self, edit paint: Paint, at: Vec2) {
  shoulder = vec2(0.48, 0.76 + @pose.pitch * 0.5)
  neck =
    min(limb(at, shoulder, @pose.nape, 0.22, 0.125), limb(at, @pose.nape, @pose.head, 0.125, 0.12))
  face = (at - @pose.head).rotate(direction(-@pose.bill_angle))
  skull = ellipse(face, vec2(0.03, 0), vec2(0.24, 0.18))
  bill = limb(face, vec2(0.22, -0.02), vec2(0.39, -0.04), 0.07, 0.025)
  eye_stripe = limb(face, vec2(0.1, 0.03), vec2(0.25, 0), 0.03, 0.014)
  paint.add(min(neck, min(skull, bill)), @feathers().dark)
  paint.add(ellipse(face, vec2(0.08, -0.025), vec2(0.175, 0.145)), cream)
  paint.add(eye_stripe, @feathers().dark, opacity: smoothstep(0.1, 0.03, paint.size))
}

pub fn GooseFigure.shadow_quad(self, view: View) -> Quad {
  Quad.rectangle(view.project(@at), vec2(5.6, 2.8), 0)
}

// A ring of light spreads out from the shadow of a goose that has just raised the alarm.
pub fn GooseFigure.shadow_at(self, uv: Vec2) -> Rgba {
  at = uv * 2 - 1
  shadow = smoothstep(0.45, 0.12, (at * vec2(1, 1.5)).length()) * 0.5 / (1 + @altitude * 0.12)
  ring = smoothstep(0.14, 0, abs(at.length() - 0.15 - @ripple * 0.7)) * (1 - @ripple)
    * smoothstep(1, 0, @altitude)
  black.with_alpha(shadow) + rgb(0.6, 0.55, 0.3).with_alpha(0.3) * ring
}
