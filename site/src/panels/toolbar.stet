// The player's tools.
import icons { Icon }
import ../hand
import ../rules/tools { Tool }
import ./wording { tool_name }

table tool_icon(tool: Tool) -> icons.Drawing {
  :reeds  => icons.sprout
  :screen => icons.fence
  :sickle => icons.scissors
  :rake   => icons.shovel
}

table advice(tool: Tool) -> Str {
  :reeds  => "Drag to plant reeds. Leave lanes between them for the tide to cut into creeks."
  :screen => "Drag to set a screen. It stops waves and canoes until it rots, so leave a way round."
  :sickle => "Drag to clear a way. Grown reeds give bundles back."
  :rake   => "Drag under water to stir up mud for the ebb to take. It costs a bundle a cell."
}

fn hint(chosen: Tool?, bundles: Int) -> Str {
  tool =
    chosen else return "Drag to move the map. Scroll or pinch to zoom. Tap a house to see its way."
  if (tool is :reeds | :rake and bundles == 0)
      or (tool == :screen and bundles < tools.bundles_in_a_screen) {
    return "You're out of bundles. Canoes bring more from the market."
  }

  advice(tool)
}

pub view Toolbar(bundles: Int) {
  <div class="panel toolbar">
    <div role="group" aria-label="Tools">
      for tool in Tool.all {
        <button class="ghost" aria-pressed={hand.tool == tool} on.click={hand.choose(tool)}>
          <Icon name={tool_icon(tool)}/>{tool_name(tool)}
        </button>
      }
      <button class="ghost" aria-pressed={hand.tool is none} on.click={hand.choose(none)}>
        <Icon name={icons.hand}/>"Move"
      </button>
      // It isn't `disabled`, which would take the focus from a keyboard that had just used it.
      <button
        class="ghost undo"
        aria-disabled={not hand.can_undo}
        data-tip="Take back the last drag"
        data-tip-keys="Ctrl+Z or ⌘Z"
        on.click={hand.undo()}
      >
        <Icon name={icons.undo_2}/>"Undo"
      </button>
      <p class="bundles"><b>{bundles.with_commas()}</b>" bundles"</p>
    </div>
    <p class="hint">{hint(hand.tool, bundles)}</p>
  </div>
}
