// The page: the sand, with a bar above it and a bar below.
import widgets/toasts
import widgets/tooltips
import ./page/scores { Scoreboards, Standings }
import ./page/stage
import ./page/toolbar { Toolbar }
import ./page/tools { Sand }
import ./page/watch { AntCard }

view Page() {
  <main class="dark">
    <header class="masthead"><h1>"The Stilt Tournament"</h1><Standings/></header>
    <div class="stage">
      <Sand/>
      <Scoreboards/>
      <AntCard/>
      if stage.has_gpu == false {
        <p class="notice" role="alert">"This page needs a browser that has WebGPU."</p>
      } else if not stage.is_ready {
        <p class="notice">"Raking the sand…"</p>
      }
    </div>
    <Toolbar/>
    <toasts.ToastList/>
    <tooltips.Tooltips/>
  </main>
}
