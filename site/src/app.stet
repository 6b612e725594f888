import widgets/toasts
import ./state/desk
import ./views/rule_book { RuleBook }
import ./views/slips { Slips }
import ./views/toolbar { Toolbar }
import ./views/town { Town }

view Page() {
  <title>"{desk.docket.title()} · Through Nine Ministries"</title>
  <div class="desk light">
    <header class="masthead">
      <h1>"Through Nine Ministries"</h1>
      <p id="docket">{desk.docket.title()}</p>
      <Toolbar/>
    </header>
    <main>
      <Slips/>
      <RuleBook/>
      <Town/>
    </main>
    <toasts.ToastList/>
  </div>
}
