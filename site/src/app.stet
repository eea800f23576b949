// A game in which the player drives a mirrored dish across a farm, and cooks a potato on the way.
import ./stage { Stage }

view Page() {
  <main class="light">
    <Stage/>
  </main>
}
