// Warnings about saved work. They have the top of the screen to themselves, and the rest of the
// page makes room for them.
import icons { Icon }
import ../state/archive

pub view Warnings() {
  // `show_above_modals` needs the popover to be its parent's only child. This parent has no box, so
  // it takes no row of the desk's grid.
  <div style.display="contents">
    <div
      id="warnings"
      popover="manual"
      aria-live="assertive"
      on.mount={Window.show_above_modals(element)}
    >
      if archive.has_unsaved_work {
        <p id="unsaved">
          <Icon name={icons.triangle_alert}/>
          "Your changes couldn't be saved on this device."
        </p>
      }
      if archive.warns_of_damage {
        <p id="damage">
          <span>"Some saved work couldn't be read."</span>
          <button class="ghost small" on.click={archive.dismiss_damage()}>"Dismiss"</button>
        </p>
      }
    </div>
  </div>
}
