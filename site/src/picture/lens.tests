import shading { vec2 }

// It shows the whole map, and far beyond.
pub const wide_lens = Lens {
  camera: Camera2d { top_left: vec2(-1e5, -1e5), size: vec2(2e5, 2e5) },
  pixel: 1,
  dot: 1,
}
