// How a goose holds itself. In a pose, x runs toward the bill and y up from the feet.
import shading { Vec2, mix, sin, smoothstep, vec2 }
import ../calendar { tick_seconds }
import ../goose { Goose, ticks_per_bite }
import ../vigilance { full_lift }

// The neck bends at `nape`, the bill points at `bill_angle`, and `pitch` raises the breast.
pub data Pose { nape: Vec2, head: Vec2, bill_angle: F32, pitch: F32 }

const grazing = Pose { nape: vec2(0.9, 0.66), head: vec2(1.1, 0.3), bill_angle: -1.2, pitch: -0.2 }
const watching = Pose { nape: vec2(0.52, 1.45), head: vec2(0.6, 2.05), bill_angle: 0, pitch: 0.28 }
const pushing = Pose { nape: vec2(0.9, 0.58), head: vec2(1.35, 0.6), bill_angle: 0.15, pitch: -0.1 }
const dozing = Pose { nape: vec2(0.5, 1.1), head: vec2(0.2, 1.24), bill_angle: -2.8, pitch: 0 }
const flying = Pose { nape: vec2(0.95, 0.8), head: vec2(1.4, 0.86), bill_angle: -0.1, pitch: 0 }

pub fn Pose.of(goose: Goose) -> Pose {
  if goose.footing == :airborne {
    return watching.mix(flying, smoothstep(0.3, 3, goose.altitude))
  }

  if goose.is_pushing() { return pushing }
  since_bite = F32(goose.clock % ticks_per_bite) / ticks_per_bite
  tug = vec2(-0.2, 0.45) * (since_bite * (1 - since_bite))
  peer = sin(F32(goose.clock) * tick_seconds * 2.5) * 0.15
  lowered = if goose.is_afloat() { dozing } else { Pose { ..grazing, head: grazing.head + tug } }
  lowered.mix(Pose { ..watching, bill_angle: peer }, F32(goose.grazer.head.lift) / full_lift)
}

fn Pose.mix(self, other: Pose, t: F32) -> Pose {
  Pose {
    nape: @nape.mix(other.nape, t),
    head: @head.mix(other.head, t),
    bill_angle: mix(@bill_angle, other.bill_angle, t),
    pitch: mix(@pitch, other.pitch, t),
  }
}
