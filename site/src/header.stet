// The title, and the dialogs that open from beside it.
import icons { Icon }
import widgets/dialog
import ./chooser { Chooser }
import ./frog_art { Portrait }
import ./game
import ./help { Help }
import ./sound

pub view Header() {
  var is_choosing = false
  var is_reading_help = false

  <header>
    <div class="masthead">
      <Portrait frog={0}/>
      <div>
        <h1>"Frogs Puffing in Turn"</h1>
        <p class="wide-only">
          "Each frog swelled until it touched something. How big is each, and who went first?"
        </p>
      </div>
    </div>
    <button class="ghost" aria-label="Ponds" on.click={@is_choosing = true}>
      <Icon name={icons.layout_grid}/><span class="wide-only">"Ponds"</span>
    </button>
    <button class="ghost" aria-label="How to play" on.click={@is_reading_help = true}>
      <Icon name={icons.book_open}/><span class="wide-only">"How to play"</span>
    </button>
    <button
      class="ghost icon"
      aria-label="Sound"
      data-tip="Sound"
      aria-pressed={sound.is_on}
      on.click={sound.toggle()}
    >
      <Icon name={if sound.is_on { icons.volume_2 } else { icons.volume_x }}/>
    </button>
  </header>
  if @is_reading_help {
    <TitledDialog title="How to play" on.close={@is_reading_help = false}><Help/></TitledDialog>
  }
  if @is_choosing {
    <TitledDialog title="Choose a pond" on.close={@is_choosing = false}>
      <Chooser
        on.choose={
          @is_choosing = false
          game.open(value)
        }
      />
    </TitledDialog>
  }
}

view TitledDialog(title: Str, children: view(), on.close) {
  <dialog.Dialog class="titled" aria-label={title} on.close={on.close()}>
    <div class="stack">
      <div class="row">
        <h2>{title}</h2>
        <button class="ghost icon end" aria-label="Close" on.click={on.close()}>
          <Icon name={icons.x}/>
        </button>
      </div>
      children()
    </div>
  </dialog.Dialog>
}
