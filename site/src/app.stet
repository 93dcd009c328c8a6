// A puzzle in which the player stands three-legged ladders under the fruit of an orchard.
import site
import ./board { Board }

const config = site.Config { base: "./" }

view Page() {
  <div class="page">
    <header class="top"><h1>"Three Legs " <em>"in the Orchard"</em></h1></header>
    <main><Board/></main>
  </div>
}
