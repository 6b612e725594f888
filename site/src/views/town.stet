import ./town_map { TownMap }

pub view Town() {
  <section class="panel" aria-labelledby="town-title">
    <header class="panel-heading">
      <h2 id="town-title">"The tubes"</h2>
      <p>"Letters only go next door"</p>
    </header>
    <div class="chart paper"><TownMap/></div>
  </section>
}
