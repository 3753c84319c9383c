// The carrier's notebook. It shows what each clue means, and keeps what she has seen at each door.
import ../art/clues { ClueIcon }
import ../game
import ../rules/household { Feature }
import ../rules/wording { house_number }

pub view Notebook(door: Int) {
  live notes = game.round.notes(door)

  <aside class="paper notebook">
    <hgroup>
      <h2>"Who lives at No. {house_number(door)}?"</h2>
      <p>"Circle what you spot. There's one from each row."</p>
    </hgroup>
    for feature in Feature.all {
      <div role="group" aria-label={feature.belongings}>
        <h3>{feature.belongings}</h3>
        for quirk in feature.quirks() {
          <button
            class="plain"
            aria-pressed={@notes.has(quirk)}
            on.click={game.toggle_note(quirk, door)}
          >
            <ClueIcon quirk={quirk}/>{quirk.title}
          </button>
        }
      </div>
    }
  </aside>
}
