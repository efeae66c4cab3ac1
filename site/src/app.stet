// The page: the sand, with a bar above it and a bar below.
import widgets/toasts
import widgets/tooltips
import ./page/guide { Guide }
import ./page/scores { Scoreboards, Standings }
import ./page/stage
import ./page/toolbar { Toolbar }
import ./page/tools { Sand }
import ./page/watch { AntCard }
import ./rules/roster { Roster }
import ./world { World }

// A world's roster is a public field, but the page can't make another to put there.
claim never uses Roster.new except [World.new]

view Page() {
  <main class="dark" on.keydown={guide.press(event)}>
    <header class="masthead">
      <hgroup>
        <h1>"The Stilt Tournament"</h1>
        <p>"Each ant counts the enemy by how long she waits for an opponent."</p>
      </hgroup>
      <Standings/>
    </header>
    <div class="stage">
      <Sand/>
      <Scoreboards/>
      <AntCard/>
      if stage.has_gpu == false {
        <p class="notice" role="alert">"This page needs a browser that has WebGPU."</p>
      } else if not stage.is_ready {
        <p class="notice">"Raking the sand…"</p>
      }
    </div>
    <Toolbar/>
    <Guide/>
    <toasts.ToastList/>
    <tooltips.Tooltips/>
  </main>
}
