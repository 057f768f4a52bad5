// The sheet that says how to play.
import widgets/dialog
import ./shortcuts { ShortcutList }

var is_open = false

pub fn open() { @is_open = true }

pub view HelpSheet() {
  if @is_open {
    <dialog.Dialog class="help" aria-label="How to play" on.close={@is_open = false}>
      // With the focus here, a sheet that's too long for a phone opens at its top.
      <h2 tabindex="-1" autofocus>"Seven houses, one tide"</h2>
      <p>
        "A house thrives when it's sheltered and can reach the market for six hours in each tide. Its dial is lit for the hours when it can."
      </p>
      <p>
        <b>"For shelter, "</b>
        "put reeds or a screen to the south of it, where the waves come from. Canoes can't pass through a screen, so leave a way round."
      </p>
      <p>
        <b>"For a creek, "</b>
        "plant both sides of a lane that runs under it, and let the ebb do the digging. The more marsh that drains down a lane, the deeper it's cut. "
        "Raking it on the ebb helps, and costs a bundle for each cell that gives mud."
      </p>
      <p>
        "Reeds live only where they have over 25 cm of water for ½ to 7½ hours in each tide. Green dots round the pointer show where that is."
      </p>
      <p>
        <b>"Undo, "</b>
        "or Ctrl+Z or ⌘Z, takes back your last drag and its price, for one tide. The clock doesn't go back, and raked mud soon drifts out of reach."
      </p>
      <p>
        <b>"The charts "</b>
        "give each cell's figures. Water shows its hours with 40 cm in the last tide, and turns blue at six. "
        "Waves shows how long it had waves, and is pale green in full shelter. Mud shows how far its bed has risen or fallen."
      </p>
      <p>
        <b>"Pick a house "</b>
        "from the list, or tap it with Move, to see its best way to the market. Cells on it with under six hours are marked, red to rake or black to cut, and the tightest is ringed. "
        "Raked cells gain hours only as the next tide passes, and last best with reeds on both sides."
      </p>
      <details>
        <summary>"Keys"</summary>
        <p>
          "Tab to the map, and the arrows move the tool. Hold Shift to drag it, or press Enter or Space to use it on the spot. + and − zoom."
        </p>
        <ShortcutList/>
      </details>
      <button class="primary" on.click={@is_open = false}>"Back to the marsh"</button>
    </dialog.Dialog>
  }
}
