import page
import widgets/dialog
import widgets/toasts
import widgets/tooltips
import ./state/desk
import ./state/keys
import ./views/rule_book { RuleBook }
import ./views/slips { Slips }
import ./views/toolbar { Toolbar }
import ./views/town { Town }
import ./views/warnings { Warnings }

// Start over never runs without asking first.
claim before desk.start_over() { dialog.confirm returned true }

// Where the slips are pinned to the top, whatever is scrolled into view has to clear them. They
// grow with notes, a memo or a dispute, so they're measured.
const pins_slips = "(width < 760px) and (height >= 700px)"

var are_slips_pinned = false
var slips_height = 0.0

task follow_window {
  loop {
    @are_slips_pinned = Window.matches_media(pins_slips)
    await Window.wait_for(["resize"])
  }
}

task measure_slips {
  run while @are_slips_pinned

  await page.watch_rect(".slips", box => if box is some(slips) { @slips_height = slips.height })
}

view Page() {
  <title>"{desk.docket.title()} · Through Nine Ministries"</title>
  <div class="desk light" style.--slips-height="{@slips_height}px" on.keydown={keys.press(event)}>
    <Warnings/>
    <header class="masthead">
      <img src="/seal.svg" alt=""/>
      <hgroup>
        <h1>"Through Nine Ministries"</h1>
        <p>"The forwarding rules are lost. Work them out from the letters' journeys."</p>
      </hgroup>
      <Toolbar/>
    </header>
    <main>
      <Slips/>
      <RuleBook/>
      <Town/>
    </main>
    <dialog.ConfirmDialog/>
    <toasts.ToastList/>
    <tooltips.Tooltips/>
  </div>
}
