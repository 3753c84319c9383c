// The list of streets, with the stamps that she has won on each.
import icons { Icon }
import widgets/dialog
import ../game
import ../rules/route { Level }
import ../rules/stamps { stamps_per_street }
import ../saving

pub view RouteButton() {
  var is_open = false

  // She steps away first, so that the clock doesn't run behind the dialog.
  fn open() {
    game.step_outside()
    @is_open = true
  }

  <button class="ghost" aria-label="Route" on.click={open()}>
    <Icon name={icons.map}/><span class="wide-only">"Route"</span>
  </button>
  if @is_open { <RouteMap on.close={@is_open = false}/> }
}

view RouteMap(on.close) {
  <dialog.Dialog aria-label="Your route" on.close={on.close()}>
    <div class="stack">
      <h2>"Your route"</h2>
      <p class="muted">
        "Get every parcel right to open the next street. Choosing a street starts it afresh, with new neighbors."
      </p>
      for level in Level.all {
        <button
          class="street"
          aria-label="Start {level.title}"
          disabled={not saving.progress.has_reached(level)}
          on.click={
            game.start(level)
            on.close()
          }
        >
          <Icon
            name={if saving.progress.has_reached(level) { icons.signpost } else { icons.lock }}
          />
          <b>{level.title}</b>
          <small>"{saving.progress.stamps(level)} of {stamps_per_street} stamps"</small>
        </button>
      }
      <button class="primary" autofocus on.click={on.close()}>"Carry on here"</button>
    </div>
  </dialog.Dialog>
}
