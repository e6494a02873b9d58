// A game of throwing necklaces from a carnival float.
import ./stage { Stage }

view Page() {
  <main class="dark">
    <Stage/>
  </main>
}
