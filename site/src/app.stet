import ./art/clues { Clue }
import ./art/clutter { Oddment }
import ./rules/household { Quirk }
import ./rules/room { Clutter }

view Page() {
  <main>
    <h1>"Through the Mail Slot"</h1>
    for quirk in Quirk.all {
      <svg
        class="inked"
        viewBox="-60 -144 120 144"
        width="150"
        role="img"
        aria-label={quirk.title}
        color="#e2707a"
      >
        <Clue quirk={quirk}/>
      </svg>
    }
    for item in Clutter.all {
      <svg class="inked" viewBox="-60 -144 120 144" width="150" role="img" aria-label={item.name}>
        <Oddment item={item}/>
      </svg>
    }
  </main>
}
