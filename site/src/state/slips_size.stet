// On a narrow screen the slips are above the book, and may be pinned there. They grow with notes, a
// memo or a dispute, so they're measured, and what's scrolled into view is kept clear of them.
import page { Rect }
import ./desk

// As in slips.css.
const narrow_screens = "(width < 760px)"

var is_narrow = false
pub var height = 0.0

task follow_window {
  loop {
    @is_narrow = Window.matches_media(narrow_screens)
    await Window.wait_for(["resize"])
  }
}

task measure {
  run while @is_narrow

  await page.watch_rect(".slips", box => if box is some(slips) { note_height(slips) })
}

// Growing can cover what was chosen, or push it under its choices. It's brought back only then, and
// not if the player has scrolled away from it.
fn note_height(slips: Rect) {
  growth = slips.height - @height
  @height = slips.height
  if growth <= 0.0 { return }
  chosen = page.rect(page.id_selector(desk.chosen_id else return)) else return
  editor = page.rect(".editor") else return
  is_covered = 0.0 < bottom(slips) - chosen.y <= growth
  is_pushed_under = 0.0 < bottom(chosen) - editor.y <= growth
  if is_covered or is_pushed_under { desk.show_chosen() }
}

fn bottom(box: Rect) -> F64 { box.y + box.height }
