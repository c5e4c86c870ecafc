// Rings of sparks that mark the moment when something happens at a city.
import shading { Vec2 }

pub const flash_seconds = 1.4

// A flash that has no lane is white. It may be `due` a little in the future.
pub data Flash { at: Vec2, lane: F32? = none, radius: F32, due: F64 }

// This runs from 0 to 1 while the flash can be seen.
pub fn Flash.progress(self, time: F64) -> F32 { F32((time - @due) / flash_seconds) }
