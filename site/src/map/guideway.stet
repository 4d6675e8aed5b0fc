// A guideway, apart from any web. Its numbers are kept as the bits of F32s, so that it can be
// looked up, compared and saved with nothing lost.
import shading { Vec2, vec2 }
import ./arc { Arc }

pub data Spot { x: u32, y: u32 }

pub fn Spot.of(place: Vec2) -> Spot { Spot { x: place.x.bits(), y: place.y.bits() } }

pub fn Spot.place(self) -> Vec2 { vec2(F32.from_bits(@x), F32.from_bits(@y)) }

// It turns through `bend` radians on each side of its middle.
pub data Guideway { from: Spot, to: Spot, bend: u32 }

pub fn Guideway.new(from: Vec2, to: Vec2, bend: F32) -> Guideway {
  Guideway { from: Spot.of(from), to: Spot.of(to), bend: bend.bits() }
}

pub fn Guideway.arc(self) -> Arc { Arc.bent(@from.place(), @to.place(), F32.from_bits(@bend)) }
