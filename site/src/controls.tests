// Checks that the parts of the page keep out of each other's way, in a window of a given size.
import test_tabs { BoundingBox, BrowserTab, css }

pub const footer_controls = ".hint, .toolbar, .zoom > *"
pub const controls = ".panel, {footer_controls}"

// The box is wholly in the window, and overlaps none of the others.
pub fn expect_clear(box: BoundingBox, others: [BoundingBox], width: Int, height: Int) {
  expect 0 <= box.x < box.x + box.width <= F64(width)
  expect 0 <= box.y < box.y + box.height <= F64(height)
  expect others.filter(it => it.overlaps(box)) == []
}

pub fn expect_controls_clear(tab: BrowserTab, width: Int, height: Int) {
  boxes = tab.bounding_boxes(css(controls))
  for k, box in boxes { expect_clear(box, boxes[..k], width, height) }
}

pub fn expect_card_clear(tab: BrowserTab, width: Int, height: Int) {
  expect_clear(tab.bounding_box(css(".pod-card")), tab.bounding_boxes(css(controls)), width, height)
}
