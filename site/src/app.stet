// The page: the sand, with a bar above it and a bar below.
import widgets/dialog
import widgets/toasts
import widgets/tooltips
import ./ground/campaigns
import ./ground/territory { Territory }
import ./life/contest
import ./life/display
import ./life/growth
import ./life/muster
import ./life/tournament
import ./page/guide { Guide }
import ./page/scores { Scoreboards, Standings }
import ./page/stage
import ./page/toolbar { Toolbar }
import ./page/tools { Sand }
import ./page/watch { AntCard }
import ./rules/roster { Roster }
import ./world { World }

// A world's roster is a public field, but the page can't make another to put there.
claim never uses Roster.new except [World.new]

// Nor can it go around the claims on calling an ant, on counting her wait, or on starting or
// ending a display.
claim never uses Roster.call except [muster.call]
claim never uses Roster.keep_waiting except [contest.count_waits]
claim never uses Roster.pair except [display.begin]
claim never uses Roster.part except [display.end_those_that_are_over]

// Only a colony's turn lays an egg or wakes a sleeper, and nothing else hatches one or sleeps.
claim never uses Roster.lay except [growth.take_turns]
claim never uses Roster.wake except [growth.take_turns]
claim never uses Roster.hatch except [growth.hatch_eggs]
claim never uses Roster.put_to_sleep except [growth.turn_in]

// Once a desert has its invented past, only a tournament's advance bends a border.
claim never uses Territory.bend_border except [campaigns.invent, tournament.advance_all]

view Page() {
  <main class="dark" on.keydown={guide.press(event)}>
    <header class="masthead">
      <hgroup>
        <h1>"The Stilt Tournament"</h1>
        <p>"Each ant counts the enemy by how long she waits for an opponent."</p>
      </hgroup>
      <Standings/>
    </header>
    <div class="stage">
      <Sand/>
      <Scoreboards/>
      <AntCard/>
      if stage.has_gpu == false {
        <p class="notice" role="alert">"This page needs a browser that has WebGPU."</p>
      } else if not stage.is_ready {
        <p class="notice">"Raking the sand…"</p>
      }
    </div>
    <Toolbar/>
    <Guide/>
    <dialog.ConfirmDialog/>
    <toasts.ToastList/>
    <tooltips.Tooltips/>
  </main>
}
