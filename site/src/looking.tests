// Checks what a player can see without scrolling, for the page tests.
import test_tabs { BoundingBox, BrowserTab, css, open_blank_tab }

// A phone has a touch screen, which makes the buttons taller.
pub data Screen { width: Int, height: Int, is_phone: Bool }

pub fn phone(width: Int, height: Int) -> Screen { Screen { width, height, is_phone: true } }

pub fn window(width: Int, height: Int) -> Screen { Screen { width, height, is_phone: false } }

pub fn Screen.open(self, code: Str) -> BrowserTab {
  tab = open_blank_tab()
  if @is_phone { tab.add_touch_screen() }
  @resize(tab)
  tab.visit("/?case={code}")
  tab
}

// Opens the case in a wide window and then shrinks that, which the page has to notice.
pub fn Screen.open_and_shrink(self, code: Str) -> BrowserTab {
  tab = Screen { ..self, width: 1280, height: 800 }.open(code)
  @resize(tab)
  tab
}

fn Screen.resize(self, tab: BrowserTab) { tab.resize(@width, @height) }

// All that can hide something else, from the back to the front.
const layers: List<Text> = [".masthead, .slips", ".editor", "dialog, [popover]"]

// Each match is wholly on the screen, with nothing over it. A browser scrolls by whole pixels, so
// an edge may be out by half of one, unless the test allows less `slack`.
pub fn Screen.expect_in_view(self, tab: BrowserTab, selector: Str, slack: F64 = 0.5) {
  frames = boxes(tab, ".pile:has(:is({selector}))")
    + [BoundingBox { x: 0.0, y: 0.0, width: F64(@width), height: F64(@height) }]

  holders = "{selector}, :has(:is({selector}))"
  own_layer = layers.find_last_where(layer => tab.count(css(":is({layer}):is({holders})")) > 0)
  others = boxes(tab, ":is({layers[(own_layer else 0)..].join(", ")}):not({holders})")
  for box in tab.bounding_boxes(css(selector)) {
    for frame in frames { expect is_within(trimmed(box, slack), frame) }
    for other in others { expect not trimmed(box, slack).overlaps(other) }
  }
}

// The two don't overlap, whichever of them is in front.
pub fn expect_apart(tab: BrowserTab, first: Str, second: Str) {
  expect not tab.bounding_box(css(first)).overlaps(tab.bounding_box(css(second)))
}

pub fn expect_above(tab: BrowserTab, upper: Str, lower: Str) {
  box = tab.bounding_box(css(upper))
  expect box.y + box.height <= tab.bounding_box(css(lower)).y
}

pub fn is_within(inner: BoundingBox, outer: BoundingBox) -> Bool {
  inner.x >= outer.x
    and inner.y >= outer.y
    and inner.x + inner.width <= outer.x + outer.width
    and inner.y + inner.height <= outer.y + outer.height
}

fn trimmed(box: BoundingBox, slack: F64) -> BoundingBox {
  BoundingBox {
    x: box.x + slack,
    y: box.y + slack,
    width: box.width - 2.0 * slack,
    height: box.height - 2.0 * slack,
  }
}

fn boxes(tab: BrowserTab, selector: Str) -> List<BoundingBox> {
  if tab.is_visible(css(selector)) { tab.bounding_boxes(css(selector)) } else { [] }
}
