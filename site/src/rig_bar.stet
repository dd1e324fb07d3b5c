// The controls for clips and strings.
import icons { Icon }
import ./reach { Tool }
import ./tools

pub view RigBar() {
  <div class="rig-bar">
    <div class="segmented tools" role="group" aria-label="Tool">
      for tool in Tool.all {
        <button aria-pressed={tools.tool == tool} on.click={tools.choose(tool)}>
          <Icon name={icon_of(tool)}/>{tool.label}
        </button>
      }
    </div>
  </div>
}

table icon_of(tool: Tool) -> icons.Drawing {
  :hand   => icons.hand_grab
  :clip   => icons.paperclip
  :string => icons.spline
}
