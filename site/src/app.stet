// The page.
import browser
import ./game
import ./words

view Page() {
  <main class="dark">
    <section class="sky">
      <canvas
        id="sky"
        role="img"
        aria-label="The solar system"
        on.mount={game.show_sky_on(element)}
      ></canvas>
      <header>
        <h1>"Birthday Cards to Neptune"</h1>
        <time datetime="{words.date_of(game.state.today())}">{words.date(game.state.today())}</time>
      </header>
      if game.has_gpu == false {
        <p class="alert">"This page needs a browser that has WebGPU."</p>
      }
    </section>
  </main>
}
