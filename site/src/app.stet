import ./game
import ./screens/welcome { Welcome }

view Page() {
  <div class="app light">
    if game.progress is some(career) {
      <p>"Edition {career.edition}"</p>
    } else {
      <Welcome/>
    }
  </div>
}
