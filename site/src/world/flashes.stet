// Rings of sparks that mark the moment when something happens at a city.
import ../rules/cities { City }
import ../rules/optics { Color }

const flash_seconds = 1.4

// `radius` is how far the ring spreads, in kilometers.
pub table Cause | radius: F32 {
  departure     | 52
  arrival       | 85
  refusal       | 70
  building      | 75
  waking        | 170
}

// A flash that has no color is white. It may be `due` a little in the future.
pub data Flash { cause: Cause, city: City, color: Color? = none, due: F64 }

// This runs from 0 to 1 while the flash can be seen.
pub fn Flash.progress(self, time: F64) -> F32 { F32((time - @due) / flash_seconds) }
