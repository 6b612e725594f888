// The filing cabinet, which has a drawer of cases for each grade.
import icons { Icon }
import widgets/dialog
import widgets/tabs
import ../rules/grade { Docket, Grade, cases_per_grade }
import ../state/address
import ../state/archive

table blurb(grade: Grade) -> Str {
  :junior    => "Short journeys, lightly smudged."
  :senior    => "A third seal, and more to keep track of."
  :registrar => "Long journeys, with up to two stops in a row missing."
  :secretary => "As little as the Post Office can get away with."
}

pub view Cabinet(on.close) {
  var grade = address.docket.grade

  <dialog.Dialog class="cabinet" aria-labelledby="cabinet-title" on.close={on.close()}>
    <header>
      <h2 id="cabinet-title">"The filing cabinet"</h2>
      <button class="ghost icon" aria-label="Close the cabinet" on.click={on.close()}>
        <Icon name={icons.x}/>
      </button>
    </header>
    <tabs.Tabs
      id="drawers"
      aria-label="Grades"
      items={Grade.all}
      selected={@grade}
      on.select={@grade = value}
    >
      view label(item) { {item.title} }
    </tabs.Tabs>
    <tabs.Panel id="drawers"><Drawer grade={@grade} on.pick={on.close()}/></tabs.Panel>
  </dialog.Dialog>
}

view Drawer(grade: Grade, on.pick) {
  live dockets = List.filled_by(cases_per_grade, index => Docket { grade, number: index + 1 })
  live closed = @dockets.count(docket => archive.file_for(docket).is_closed)

  <p class="summary">
    <span>
      "{grade.seal_count} seals and {grade.deliveries + grade.complaints} slips. {blurb(grade)}"
    </span>
    <strong id="closed">"{@closed} of {cases_per_grade} closed"</strong>
  </p>
  <div class="folders">
    for docket in @dockets key docket.code() { <Folder docket={docket} on.pick={on.pick()}/> }
  </div>
}

view Folder(docket: Docket, on.pick) {
  file = archive.file_for(docket)
  is_begun = not file.is_closed and not (file.entries.is_empty() and file.jottings.is_empty())
  progress = if file.is_closed { ", closed" } else if is_begun { ", begun" } else { "" }

  <a
    class="folder"
    class.closed={file.is_closed}
    class.begun={is_begun}
    href={address.of(docket)}
    aria-label="Case {docket.number}{progress}"
    aria-current={if docket == address.docket { "page" }}
    on.click={on.pick()}
  >
    "{docket.number}"
    if file.is_closed {
      <Icon name={icons.check}/>
    } else if is_begun {
      <Icon name={icons.pencil}/>
    }
  </a>
}
