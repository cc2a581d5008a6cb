// Leading the Pigeons Home: a game in which the player flies at the head of a mixed flock.
import ./stage { Stage }

view Page() {
  <main class="game dark">
    <section class="stage" aria-label="The race"><Stage/></section>
    <aside class="panel">
      <h1>"Leading the Pigeons Home"</h1>
    </aside>
  </main>
}
