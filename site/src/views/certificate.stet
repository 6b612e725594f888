import icons { Icon }
import ../rules/grade { Grade }
import ../state/address
import ../state/archive
import ../state/desk

pub view Certificate() {
  live grade = address.docket.grade

  <section id="certificate" class="paper" tabindex="-1" aria-labelledby="case-closed">
    <h3 id="case-closed" class="rubber-stamp">"Case closed"</h3>
    <p>
      "Every slip is explained, and no other book would do. The Postmaster General is said to have nodded."
    </p>
    <p id="hints-taken">
      if desk.file.hints_taken == 0 {
        "Solved without a single hint."
      } else {
        "Solved with {desk.file.hints_taken.with_noun("hint", "hints")}."
      }
    </p>
    <div class="row">
      if archive.first_unclosed(@grade) is some(next) {
        <a class="button primary" href={address.of(next)}>
          "On to case {next.number}"
          <Icon name={icons.arrow_right}/>
        </a>
      }
      if Grade.all.get(Int(@grade) + 1) is some(higher)
          and archive.first_unclosed(higher) is some(next) {
        <a class="button" href={address.of(next)}>"Try {higher.title}"</a>
      }
    </div>
  </section>
}
