// Frogs Puffing in Turn, a puzzle about sizes and who went first.
import site
import widgets/tooltips
import ./board { Board }
import ./commands
import ./game
import ./header { Header }
import ./line_up { LineUp }
import ./ox { Ox }
import ./pinch
import ./puff_button { PuffButton }
import ./rules/progress { Progress }
import ./saving { UnsavedWarning }
import ./sound
import ./toolbar { Toolbar }

// Only a move, a win and the sound switch write to storage, and the first two go through `write`.
claim never uses Storage.set except [game.save, game.record_if_solved, sound.toggle]
claim never uses Storage.set except [saving.write, sound.toggle]

// No move or win starts from an empty record, which would hide what other tabs have saved.
claim never uses Progress.new except [saving.load]

const config = site.Config { base: "./" }

view Page() {
  <div class="page" on.mount={pinch.leave_to_the_browser()} on.keydown={commands.hear_key(event)}>
    <Header/>
    <main>
      <div id="pond-frame">
        if game.is_address_wrong {
          <p class="alert warning" role="alert">"That address names no pond."</p>
        }
        <Board key={game.level.id()}/>
      </div>
      <div class="panel">
        <h2>{game.level.title()}</h2>
        <Ox/>
        <section class="tray"><Toolbar/></section>
        <section class="tray"><LineUp key={game.level.id()}/></section>
        <PuffButton/>
      </div>
    </main>
    <UnsavedWarning/>
    <tooltips.Tooltips/>
  </div>
}
