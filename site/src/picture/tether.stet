// The dotted line from the first city that a person has picked to the pointer.
import graphics { RenderPass }
import shading { Vec2, fract, rgb, vec2 }
import ../rules/optics { Fiber }
import ../world/curves { Curve, Track }
import ../world/hand { Hand }
import ../world/places { place_of }
import ../world/ribbons { Ribbon }
import ./paint { Shot, band_corners }

const dot_spacing: F32 = 13
const dot_radius: F32 = 2.2

pub fn draw(edit pass: RenderPass, hand: Hand, shot: Shot) {
  track = track_of(hand) else return
  length = track.curve.length()
  pass.draw(
    :triangle_strip,
    band_corners,
    1,
    :premultiplied,
    (corner, _) => shot.band_corner(track, corner, dot_radius),
    (_, at, _) => {
      along = (fract(at.x * length / dot_spacing - shot.time * 3) - 0.5) * dot_spacing
      rgb(1.8, 1.9, 2.2).opaque() * shot.coverage(vec2(along, at.y).length() - dot_radius)
    },
  )
}

// Over a second city, a fiber's line snaps to the curve that the fiber would take.
fn track_of(hand: Hand) -> Track? {
  from = try hand.anchor
  :city(to) = hand.target else return straight(place_of(from), try hand.at)
  if to == from { return none }
  if hand.tool == :fiber { return Ribbon.of(Fiber.between(from, to)).track(3, from) }
  straight(place_of(from), place_of(to))
}

fn straight(from: Vec2, to: Vec2) -> Track {
  heading = (to - from).normalize_or_zero()
  Track { curve: Curve.joining(from, heading, to, heading) }
}
