// The guide to what's on the sand, and the keyboard shortcuts that it lists.
import shading { vec2 }
import widgets/dialog
import widgets/shortcuts { Command }
import ./stage
import ./tools { Tool }

type Action =
  | choose(Tool)
  | pause
  | fast_forward
  | zoom(F64)
  | show_whole_desert
  | pan(F32, F32)
  | explain

const commands: List<Command<Action>> = [
  Command { id: :choose(:food), label: "Food", keys: "1" },
  Command { id: :choose(:stone), label: "Stone", keys: "2" },
  Command { id: :choose(:lift), label: "Lift", keys: "3" },
  Command { id: :choose(:follow), label: "Follow", keys: "4" },
  Command { id: :pause, label: "Pause or play", keys: "p" },
  Command { id: :fast_forward, label: "Fast forward", keys: "f" },
  Command { id: :zoom(2.0), label: "Zoom in", keys: "plus" },
  Command { id: :zoom(0.5), label: "Zoom out", keys: "-" },
  Command { id: :show_whole_desert, label: "Show the whole desert", keys: "0" },
  Command { id: :pan(-80.0, 0.0), label: "Look left", keys: "left" },
  Command { id: :pan(80.0, 0.0), label: "Look right", keys: "right" },
  Command { id: :pan(0.0, -80.0), label: "Look up", keys: "up" },
  Command { id: :pan(0.0, 80.0), label: "Look down", keys: "down" },
  Command { id: :explain, label: "This guide", keys: "?" },
]

table Sign | title: Str         | meaning: Str {
  ring     | "A white ring"     | "Two rivals on stilts, circling. Neither is ever hurt."
  dial     | "A dial"           | "She's waiting for a free opponent, and it fills as she waits."
  streak   | "A colored streak" | "She thinks they're outnumbered, and is running for help."
  flight   | "A white streak"   | "She thinks it's hopeless, and is retreating."
  faded    | "A faded ant"      | "A stone hides her from the tournament, so nobody counts her."
  honeypot | "Amber globes"     | "The colony's honey. With none, its crowds melt away."
  egg      | "White eggs"       | "Each costs 10 honey, and hatches in 20 seconds."
  bands    | "Bands"            | "Sand that has changed hands. Broad bands were won quickly."
}

var is_open = false
var listener = shortcuts.Listener()

pub fn open() { @is_open = true }

pub fn press(key: KeyEvent) {
  if @listener.press(key, commands) is some(action) { run(action) }
}

fn run(action: Action) {
  match action {
    :choose(tool) => tools.choose(tool)
    :pause => stage.toggle_pause()
    :fast_forward => stage.toggle_speed()
    :zoom(growth) => stage.zoom(F32(growth))
    :show_whole_desert => stage.show_whole_desert()
    :pan(dx, dy) => stage.move_aim(vec2(dx, dy))
    :explain => open()
  }
}

pub view Guide() {
  if not @is_open { return }

  <dialog.Dialog class="guide" aria-label="Guide" on.close={@is_open = false}>
    <header>
      <h2>"How to count an army"</h2>
      <button on.click={@is_open = false}>"Close"</button>
    </header>
    <p>
      "Honeypot ants settle their borders by posturing in pairs. None of them can count, but each "
      "knows how long she waits for a free opponent. A long wait means few enemies, and a short one "
      "means many. The border moves toward the side that feels the more outnumbered."
    </p>
    <p>
      "Try walling in a losing side, and leave one gap. It has to be narrow, about an ant and a half "
      "long. Most of the enemy will be stuck out of sight, and a few defenders may pass for an army."
    </p>
    <p>
      "Food is a lure: as your handful lands, foragers with empty jaws who are within 15 units' walk, "
      "about seven ants' lengths, turn and rush in, whatever their colony. Called ants ignore it, "
      "and any ant leaves one that's too deep in a rival's sand, even if she's cut off there."
    </p>
    <p>
      "Feed an underdog, and it grows. With 300 honey, a colony wakes a sleeper or lays an egg every "
      "two seconds, up to 200 ants, and more of its passers-by join a tournament. But the extra ants "
      "eat. With less than 50 honey, it sends them home to sleep, until it's back to its founding "
      "size. Nobody dies."
    </p>
    <ul class="signs">
      for sign in Sign.all {
        <li>
          <i class="sign-{sign.name}"></i>
          <span><strong>"{sign.title}. "</strong>{sign.meaning}</span>
        </li>
      }
    </ul>
    <details>
      <summary>"Keys"</summary>
      <shortcuts.Sheet commands={commands}/>
      <p>"With the sand in focus, Enter uses the tool at the small ring, which the arrows move."</p>
    </details>
  </dialog.Dialog>
}
