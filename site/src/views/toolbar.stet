import icons { Icon }
import ../state/desk
import ../state/hints

pub view Toolbar() {
  <div class="toolbar">
    <button class="brass" disabled={desk.is_solved} on.click={hints.ask()}>
      <Icon name={icons.lightbulb}/>
      "Hint"
    </button>
  </div>
}
