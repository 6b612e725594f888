import ./views/rule_book { RuleBook }
import ./views/slips { Slips }
import ./views/town { Town }

view Page() {
  <div class="desk light">
    <header class="masthead">
      <h1>"Through Nine Ministries"</h1>
    </header>
    <main>
      <Slips/>
      <RuleBook/>
      <Town/>
    </main>
  </div>
}
