// Everything that lives and changes. It knows nothing of the page or the GPU.
import ./marsh { Marsh }
import ./vigilance { ticks_per_second }

pub type World { pub readonly marsh: Marsh, tick: Size = 0 }

pub fn World.new() -> World { World { marsh: Marsh.new() } }

pub fn World.seconds(self) -> F32 { F32(@tick) / ticks_per_second }

pub fn World.step(edit self) {
  @tick += 1
  @marsh.grow(@tick)
}
