// The game's commands, each of which has a button and a key, and the sheet that explains them.
import icons { Icon }
import widgets/dialog
import widgets/shortcuts
import ./album_view { AlbumView }
import ./bar_view { BarView }
import ./game
import ./state

table Command | label: Str               | keys: Str {
  pause       | "Pause"                  | "p"
  hurry       | "Hurry"                  | "h"
  replay      | "Throw again"            | "r"
  narrow      | "Circle the ringed card" | "c"
  widen       | "Widen"                  | "w"
  next_errand | "Next birthday"          | "n"
  album       | "Album"                  | "a"
  help        | "How to play"            | "?"
}

var listener = shortcuts.Listener()
var shows_album = false
var shows_help = false

live commands = Command.all.map(it => shortcuts.Command { id: it, label: it.label, keys: it.keys })

fn run(command: Command) {
  match command {
    :pause => game.toggle_tempo(:paused)
    :hurry => game.toggle_tempo(:hurried)
    :replay => game.replay()
    :narrow => game.circle_followed()
    :widen => game.widen()
    :next_errand => game.next_errand()
    :album => @shows_album = true
    :help => @shows_help = true
  }
}

pub fn press(key: KeyEvent) {
  if @listener.press(key, @commands) is some(command) and not key.repeat { run(command) }
}

pub view Timeline() {
  <div class="timeline">
    <IconButton command={:pause} aria-pressed={state.world.tempo == :paused}>
      <Icon name={icons.pause}/>
    </IconButton>
    <IconButton command={:hurry} aria-pressed={state.world.tempo == :hurried}>
      <Icon name={icons.fast_forward}/>
    </IconButton>
    <IconButton command={:replay}><Icon name={icons.rotate_ccw}/></IconButton>
    <BarView/>
  </div>
}

pub view ThrowButtons() {
  <div class="row">
    <IconButton command={:narrow}><Icon name={icons.lasso}/></IconButton>
    <IconButton command={:widen} disabled={state.world.flight.throw.number() == 1}>
      <Icon name={icons.undo_2}/>
    </IconButton>
    <button class.primary={state.world.flight.delivered() > 0} on.click={run(:next_errand)}>
      {Command.next_errand.label}
    </button>
    <label
      class="end"
      data-tip="He circles the best card of each batch, until you draw on the chart."
    >
      <input
        type="checkbox"
        role="switch"
        checked={state.world.has_postmaster}
        on.change={game.set_postmaster(checked)}
      />
      "Postmaster aims"
    </label>
  </div>
}

view IconButton(command: Command, children: view(), ...button) {
  <button
    class="icon"
    aria-label={command.label}
    data-tip={command.label}
    data-tip-keys={command.keys.upper_ascii()}
    on.click={run(command)}
    ...
  >
    children()
  </button>
}

pub view AlbumButton() {
  <IconButton command={:album}><Icon name={icons.book_heart}/></IconButton>
  if @shows_album { <AlbumView on.close={@shows_album = false}/> }
}

pub view Help() {
  <IconButton command={:help}><Icon name={icons.info}/></IconButton>
  if @shows_help {
    <dialog.Dialog class="help" aria-label="How to play" on.close={@shows_help = false}>
      // The focus would otherwise start at Close, and scroll past the beginning.
      <h2 tabindex="-1" autofocus>"How to play"</h2>
      <p>
        "A card that passes just behind a moving planet borrows some of its speed. Inside the planet's dashed ring it gets a postmark, and takes on that planet's color."
      </p>
      <p>
        "Your friend is only out to catch cards on the birthday itself. On any other day, they crash."
      </p>
      <p>
        "Point at the chart to follow any card. Draw a loop on it, or tap it, to spread a new batch across just those launches. Look for where a bright thread turns gold."
      </p>
      <p>
        "Or Tab to the chart, and move its ring with the arrows. Shift takes smaller steps, and Escape lets go. The arrows move the sky too."
      </p>
      <p>
        "Press or drag the bar under the sky to go to a date, or press its cake for the birthday. Or Tab to it: the right and left arrows move by a day, Page Up and Page Down by 30, and Home and End go to its ends."
      </p>
      <p>
        "The list counts the cards by itinerary, which is the planets of their postmarks so far. Choose a row to dim every card that can't go that way. From the birthday on, the ring follows that row's best card, for you to circle. Choose the row again to let go."
      </p>
      <p>
        "When cards arrive while the postmaster is off, the album keeps an envelope for each new itinerary, and a book marks its row. Open an envelope there to throw its batch again, or a friend's name to start that birthday."
      </p>
      <shortcuts.Sheet commands={@commands}/>
      <button on.click={@shows_help = false}>"Close"</button>
    </dialog.Dialog>
  }
}
