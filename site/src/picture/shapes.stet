// Figures are cut out of quads, and painted in layers. Each shape gives the distance from a point
// to its outline, which is negative inside it.
import shading { Rgb, Rgba, Vec2, mix, saturate, transparent }
import ./view { coverage }

pub fn ellipse(at: Vec2, center: Vec2, radii: Vec2) -> F32 {
  (((at - center) / radii).length() - 1) * min(radii.x, radii.y)
}

// A line with round ends, whose radius changes evenly along it.
pub fn limb(at: Vec2, from: Vec2, to: Vec2, from_radius: F32, to_radius: F32) -> F32 {
  along = saturate((at - from).dot(to - from) / max((to - from).length_squared(), 0.0001))
  (at - from.mix(to, along)).length() - mix(from_radius, to_radius, along)
}

// One pixel of a figure, which is `size` across. Its color is premultiplied.
pub data Paint { size: F32, color: Rgba = transparent }

pub fn Paint.add(edit self, shape: F32, color: Rgb, opacity: F32 = 1) {
  @color = @color.mix(color.opaque(), coverage(shape, @size) * opacity)
}

pub fn Paint.lit_by(self, light: Rgb) -> Rgba { @color * light.opaque() }
