import ./test_letter { TestLetter }
import ./town_map { TownMap }

pub view Town() {
  <section id="town" class="panel" aria-labelledby="town-title">
    <header class="panel-heading">
      <h2 id="town-title">"The tubes"</h2>
      <p>"Letters only go next door"</p>
    </header>
    <div class="chart paper"><TownMap/></div>
    <TestLetter/>
  </section>
}
