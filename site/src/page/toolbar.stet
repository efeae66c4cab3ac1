// The bar of tools and playback buttons along the bottom.
import icons { Icon }
import ./guide
import ./stage
import ./tools { Tool }

pub view Toolbar() {
  <footer class="toolbar">
    <div class="segmented" role="group" aria-label="Tool">
      for tool in Tool.all {
        <button aria-pressed={tools.tool == tool} on.click={tools.choose(tool)}>
          <Icon name={tools.icon_of(tool)}/>{tool.label}
        </button>
      }
    </div>
    <p class="hint">{tools.tool.hint}</p>
    <div class="playback">
      <IconButton
        class="wide-only"
        label="Zoom out"
        icon={icons.zoom_out}
        on.click={stage.zoom(0.5)}
      />
      <IconButton class="wide-only" label="Zoom in" icon={icons.zoom_in} on.click={stage.zoom(2)}/>
      <IconButton
        label={if stage.is_paused { "Play" } else { "Pause" }}
        icon={if stage.is_paused { icons.play } else { icons.pause }}
        on.click={stage.toggle_pause()}
      />
      <IconButton
        label="Fast forward"
        icon={icons.fast_forward}
        aria-pressed={stage.is_fast}
        on.click={stage.toggle_speed()}
      />
      <IconButton label="New desert" icon={icons.dices} on.click={stage.start_new_desert()}/>
      <IconButton label="Guide" icon={icons.circle_question_mark} on.click={guide.open()}/>
    </div>
  </footer>
}

pub view IconButton(label: Str, icon: icons.Drawing, ...button) {
  <button class="ghost icon" aria-label={label} data-tip={label} ...><Icon name={icon}/></button>
}
