import fields
import extra/data_table
import ../rules/town { Office, Seal, Stop }
import ../state/desk
import ../state/editor
import ../state/hints
import ../state/ids
import ./certificate { Certificate }
import ./memo { MistakeMemo }
import ./rule_editor { RuleEditor }
import ./wax { Wax }
import ./words { arrow, describe_rule }

data Row { ministry: Office }
Row is fields.Fields

const rows = Office.all.map(ministry => Row { ministry })

// Tab stops at just one cell, and the arrow keys reach the rest.
const first_cell = Stop { office: :anchors, seal: :red }

pub view RuleBook() {
  live blanks = desk.puzzle.printed.unfinished().size
  live columns = [data_table.column("ministry", "Ministry", sortable: false)]
    + desk.book.seals().map(seal => data_table.column(seal.name, seal.title, has_data: false))
  live table = data_table.table(rows, row => "{row.ministry.name}", @columns)

  <section class="panel" aria-labelledby="book-title">
    <header class="panel-heading">
      <h2 id="book-title">"The rule book"</h2>
      <p id="written">"{@blanks - desk.book.unfinished().size} of {@blanks} rules written"</p>
    </header>
    <div class="book paper" class.roomy={desk.book.seal_count == 2}>
      <data_table.Table table={@table} label="Forwarding rules" cards={false}>
        view header(_, column) {
          <th scope="col">
            <span class="heading">
              if Seal.from_name(column.field) is some(seal) { <Wax seal={seal}/> }
              {column.label}
            </span>
          </th>
        }
        view cell(row, field) {
          if Seal.from_name(field) is some(seal) {
            <RuleCell stop={Stop { office: row.ministry, seal }}/>
          } else {
            <span class="ministry">{row.ministry.title}</span>
          }
        }
      </data_table.Table>
    </div>
    if hints.hint is some(:mistake(stop)) { <MistakeMemo stop={stop}/> }
    <RuleEditor/>
    if desk.is_solved { <Certificate/> }
  </section>
}

view RuleCell(stop: Stop) {
  live rule = desk.book.rule(stop)

  <button
    id={ids.cell(stop)}
    class="rule plain"
    class.printed={desk.is_printed(stop)}
    aria-label={describe_rule(stop, @rule, desk.is_printed(stop))}
    aria-pressed={editor.rule_for == stop}
    tabindex={if stop == (editor.rule_for else first_cell) { 0 } else { -1 }}
    on.click={editor.open_rule(stop, :book)}
  >
    if not @rule.is_blank() {
      <span class="destination">
        if @rule.office is some(office) {
          <span class="arrow">{arrow(stop.office, office)}</span>
          if desk.book.seal_count == 2 { {office.title} } else { {office.initial} }
        } else {
          "?"
        }
      </span>
      <Wax seal={@rule.seal}/>
    }
  </button>
}
