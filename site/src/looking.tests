// Checks what a player can see without scrolling, for the page tests.
import test_tabs { BoundingBox, BrowserTab, css, open_blank_tab }

// A phone has a touch screen, which makes the buttons taller.
pub data Screen { width: Int, height: Int, is_phone: Bool }

pub fn phone(width: Int, height: Int) -> Screen { Screen { width, height, is_phone: true } }

pub fn window(width: Int, height: Int) -> Screen { Screen { width, height, is_phone: false } }

pub fn Screen.open(self, code: Str) -> BrowserTab {
  tab = open_blank_tab()
  if @is_phone { tab.add_touch_screen() }
  tab.resize(@width, @height)
  tab.visit("/?case={code}")
  tab
}

// All that's pinned, or floats, or that a column's contents can be scrolled out of sight behind.
const covers = ".masthead, .slips, .editor, dialog, [popover]"

// Each match is wholly on the screen, with nothing over it.
pub fn Screen.expect_in_view(self, tab: BrowserTab, selector: Str) {
  frames = boxes(tab, ".pile:has({selector})")
    + [BoundingBox { x: 0.0, y: 0.0, width: F64(@width), height: F64(@height) }]

  // Only a popover can cover a popover, apart from a dialog that's opened later.
  is_afloat = tab.count(css("[popover]:has({selector})")) > 0
  others =
    boxes(tab, ":is({if is_afloat { "dialog, [popover]" } else { covers }}):not(:has({selector}))")
  for box in tab.bounding_boxes(css(selector)) {
    for frame in frames { expect is_within(trimmed(box), frame) }
    for other in others { expect not trimmed(box).overlaps(other) }
  }
}

pub fn is_within(inner: BoundingBox, outer: BoundingBox) -> Bool {
  inner.x >= outer.x
    and inner.y >= outer.y
    and inner.x + inner.width <= outer.x + outer.width
    and inner.y + inner.height <= outer.y + outer.height
}

// A browser scrolls by whole pixels, so an edge may be out by half of one.
fn trimmed(box: BoundingBox) -> BoundingBox {
  BoundingBox { x: box.x + 0.5, y: box.y + 0.5, width: box.width - 1.0, height: box.height - 1.0 }
}

fn boxes(tab: BrowserTab, selector: Str) -> List<BoundingBox> {
  if tab.is_visible(css(selector)) { tab.bounding_boxes(css(selector)) } else { [] }
}
