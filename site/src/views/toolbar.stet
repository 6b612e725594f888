import icons { Icon }
import widgets/dialog
import ../state/address
import ../state/desk
import ../state/hints
import ../state/history
import ../state/moves
import ./cabinet { Cabinet }
import ./help { Help }

pub view Toolbar() {
  var shows_cabinet = false
  var shows_help = false

  if @shows_cabinet { <Cabinet on.close={@shows_cabinet = false}/> }
  if @shows_help { <Help on.close={@shows_help = false}/> }
  <div class="toolbar">
    <button id="docket" aria-haspopup="dialog" on.click={@shows_cabinet = true}>
      <Icon name={icons.archive}/>
      <span>{address.docket.title()}</span>
      <Icon name={icons.chevron_down}/>
    </button>
    <button
      class="icon"
      aria-label="Undo"
      data-tip="Undo"
      disabled={not history.can_undo}
      on.click={moves.undo()}
    >
      <Icon name={icons.undo_2}/>
    </button>
    <button
      class="icon"
      aria-label="Redo"
      data-tip="Redo"
      disabled={not history.can_redo}
      on.click={moves.redo()}
    >
      <Icon name={icons.redo_2}/>
    </button>
    <button
      class="icon"
      aria-label="Start over"
      data-tip="Start over"
      disabled={desk.file.entries.is_empty() and not desk.has_notes}
      on.click={start_over()}
    >
      <Icon name={icons.shredder}/>
    </button>
    <button id="help" aria-label="How to play" on.click={@shows_help = true}>
      <Icon name={icons.book_open}/>
      <span>"How to play"</span>
    </button>
    <button class="brass" disabled={desk.is_solved} on.click={hints.ask()}>
      <Icon name={icons.lightbulb}/>
      "Hint"
    </button>
  </div>
}

action start_over() {
  skip if running

  is_sure = await dialog.confirm(
    "Shred your {if desk.has_notes { "rules and notes" } else { "rules" }} for this case?",
    accept: "Shred them",
    is_destructive: true,
  )

  if is_sure { moves.start_over() }
}
