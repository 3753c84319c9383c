import ./art/camera { Camera }
import ./art/hallway { Hallway }
import ./rules/round { Round }

var round = Round(:mildew_mews, 1)

view Page() {
  <main>
    <h1>"Through the Mail Slot"</h1>
    <svg class="inked" viewBox="-500 -290 1000 580" role="img" aria-label="A hallway">
      <Hallway
        room={@round.rooms[0]}
        camera={Camera { distance: 600.0, focal_length: 560.0 }}
        hue={190}
      />
    </svg>
  </main>
}
