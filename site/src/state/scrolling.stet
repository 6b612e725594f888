// Brings what the player has just opened or asked for into view. This says what to scroll to, and
// when. site/scrolling.css says what each layout pins, and how far to keep clear of that.
import page { Rect }
import ./archive
import ./editor
import ./ids

// The open rule or stop is pinned, so it's always in view, but it may have covered its opener.
pub fn show_opener() {
  id = editor.opener_id else return
  if (editor.notes_for else editor.rule_opened_at) is some(place) {
    show_on_slip(place.slip, id)
  } else {
    Window.scroll_into_view(id)
  }
}

pub fn show_memo_by_book() { Window.scroll_into_view("memo") }

pub fn show_memo_on(slip: Int) { show_on_slip(slip, "memo") }

// A pile that goes sideways snaps back from a short scroll, so it's turned to the slip first.
fn show_on_slip(slip: Int, id: Str) {
  Window.scroll_into_view(ids.slip(slip))
  Window.scroll_into_view(id)
}

// If the map and a test letter's report don't both fit, the map gives way.
pub fn show_report() {
  Window.scroll_into_view("map")
  Window.scroll_into_view("report")
}

pub fn show_certificate() { Window.scroll_into_view("certificate") }

// Makes the move. If that brings up the bar about unsaved work, the page has been pushed down.
pub fn allow_for_warning(make_move: fn()) {
  had_warning = archive.has_unsaved_work
  make_move()
  if archive.has_unsaved_work and not had_warning { show_opener() }
}

// In one column the slips are above the book, and may be pinned there. They grow with notes, a memo
// or a dispute, so they're measured, and scrolling.css gets that as --slips-height.
const one_column = "(width < 760px)"

var is_one_column = false
pub var slips_height = 0.0

task follow_window {
  loop {
    @is_one_column = Window.matches_media(one_column)
    await Window.wait_for(["resize"])
  }
}

task measure_slips {
  run while @is_one_column

  await page.watch_rect(".slips", box => if box is some(slips) { allow_for_growth(slips) })
}

// Growing can cover the opener, or push it under its choices. It's brought back only then, and not
// if the player has scrolled away from it.
fn allow_for_growth(slips: Rect) {
  growth = slips.height - @slips_height
  @slips_height = slips.height
  if growth <= 0.0 { return }
  opener = page.rect(page.id_selector(editor.opener_id else return)) else return
  choices = page.rect(".editor") else return
  is_covered = 0.0 < bottom(slips) - opener.y <= growth
  is_pushed_under = 0.0 < bottom(opener) - choices.y <= growth
  if is_covered or is_pushed_under { show_opener() }
}

fn bottom(box: Rect) -> F64 { box.y + box.height }
