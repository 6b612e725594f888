import widgets/dialog
import widgets/toasts
import widgets/tooltips
import ./state/address
import ./state/keys
import ./state/moves
import ./state/scrolling
import ./views/rule_book { RuleBook }
import ./views/slips { Slips }
import ./views/toolbar { Toolbar }
import ./views/town { Town }
import ./views/warnings { Warnings }

// Start over never runs without asking first.
claim before moves.start_over() { dialog.confirm returned true }

view Page() {
  <title>"{address.docket.title()} · Through Nine Ministries"</title>
  <div
    class="desk light"
    style.--slips-height="{scrolling.slips_height}px"
    on.keydown={keys.press(event)}
  >
    <Warnings/>
    <header class="masthead">
      <img src="/seal.svg" alt=""/>
      <hgroup>
        <h1>"Through Nine Ministries"</h1>
        <p>"The forwarding rules are lost. Work them out from the letters' journeys."</p>
      </hgroup>
      <Toolbar/>
    </header>
    <main>
      <Slips/>
      <RuleBook/>
      <Town/>
    </main>
    <dialog.ConfirmDialog/>
    <toasts.ToastList/>
    <tooltips.Tooltips/>
  </div>
}
