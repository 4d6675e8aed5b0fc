// Reads the picture that the page last drew.
import shading { Rgb, Vec2, vec3 }
import test_tabs { BrowserTab, TestColor, css }
import ./camera { Camera }
import ./pages { first_view, spot_of }

pub fn color_of(tab: BrowserTab, place: Vec2, camera: Camera = first_view) -> TestColor {
  spot = spot_of(place, camera)
  tab.color_at(css("canvas"), F64(spot.x), F64(spot.y))
}

// Whether a pixel is brightly lit in about this hue.
pub fn shows(color: TestColor, expected: Rgb) -> Bool {
  vec3(F32(color.r), F32(color.g), F32(color.b)).length() > 170 and likeness(color, expected) > 0.98
}

// How close a pixel's hue is to a color's. It's 1 if they're the same.
pub fn likeness(color: TestColor, expected: Rgb) -> F32 {
  (seen, hue) = (vec3(F32(color.r), F32(color.g), F32(color.b)), expected.to_srgb())
  seen.normalize_or_zero().dot(vec3(hue.r, hue.g, hue.b).normalize_or_zero())
}

// The most blue that there is in a short column of pixels, which is enough to find a thin curb.
pub fn bluest_near(tab: BrowserTab, x: F64, y: F64) -> Int {
  List.filled_by(5, k => tab.color_at(css("canvas"), x, y + F64(k - 2)).b).max() else 0
}
