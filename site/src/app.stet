// Frogs Puffing in Turn, a puzzle about sizes and who went first.
import site
import ./board { Board }
import ./frog_art { Portrait }
import ./game

const config = site.Config { base: "./" }

view Page() {
  <div class="page">
    <header>
      <h1><Portrait frog={0}/>"Frogs Puffing in Turn"</h1>
    </header>
    <main>
      <div class="pond-frame"><Board key={game.level.id()}/></div>
      <div class="panel"><h2>{game.level.title()}</h2></div>
    </main>
  </div>
}
