// What a person is holding and pointing at.
import shading { Vec2 }
import ../rules/cities { City }
import ../rules/network { BeamId }
import ../rules/optics { Fiber }

// A tool that `joins` takes two cities.
pub table Tool | title: Str  | joins: Bool {
  connect      | "Connect"   | true
  fiber        | "Fiber"     | true
  converter    | "Converter" | false
  remove       | "Remove"    | false
}

// On a fiber, `beam` is the one in the nearest lane, if that's lit.
pub type Target = city(City) | fiber(Fiber, beam: BeamId?) | nothing

// `anchor` is the first of two cities to join, and `at` is the pointer's place on the map.
pub data Hand {
  tool: Tool = :connect,
  anchor: City? = none,
  at: Vec2? = none,
  target: Target = :nothing,
}

// With the Connect tool, a beam lights up under the pointer.
pub fn Hand.pointed_beam(self) -> BeamId? {
  if @tool == :connect and @anchor is none and @target is :fiber(_, beam) { beam } else { none }
}

// The fiber that a tap would remove.
pub fn Hand.doomed_fiber(self) -> Fiber? {
  if @tool == :remove and @target is :fiber(fiber, _) { fiber } else { none }
}
