// What the page is for, and what it takes for granted.
import icons { Icon }
import widgets/dialog
import ./rules/kit { jack_travel, rail_height, rung_spacing }
import ./rules/reach { pole_shadow, side_reach }
import ./rules/tower { headroom_rungs }
import ./sheet/instructions { caution }
import ./words { metres }

var is_open = false

pub fn show() { @is_open = true }

pub view AboutButton() {
  <button
    class="ghost icon wide-only"
    aria-label="How it works"
    data-tip="How it works"
    on.click={show()}
  >
    <Icon name={icons.info}/>
  </button>
}

pub view About() {
  if not @is_open { return }
  <dialog.Dialog aria-label="How it works" on.close={@is_open = false}>
    <div class="stack">
      <h2>"A tall wall, and only a few frames"</h2>
      <p>
        "Draw your wall, say which parts you can borrow, and have setups proposed or place them yourself. Then print the sheet for your scaffolder. The plan is kept in this browser."
      </p>
      <ul>
        <li>"No setup uses more of a part than you have, or stands on floor that's off limits."</li>
        <li>
          "Platforms hang on rungs {metres(rung_spacing)} apart, with {metres(headroom_rungs * rung_spacing)} of headroom and a guardrail {metres(rail_height)} above. Jacks make up steps of {metres(jack_travel)}."
        </li>
        <li>
          "You paint in comfort from your hips to just over your head, and can stretch {metres(side_reach)} past the end of a platform."
        </li>
        <li>"The {metres(pole_shadow)} on each side of a pole is left for another setup."</li>
        <li>"A fixture or a step hides the wall behind it, and no setup reaches that."</li>
        <li>
          "A face that needs fine work has to be wholly within comfortable reach from one platform."
        </li>
        <li>
          "Setups go from the highest to the lowest, and each part of a scene is given to the one that reaches it most easily."
        </li>
        <li>
          "Wall is at risk from drips if a scene is painted straight above it at a later stage. With Avoid drips on, you choose the order, and the work is shared to keep wall out of risk, even if that takes more stooping. Sideways splashes aren't counted."
        </li>
        <li>
          "A scene that's ticked as already painted needs no setup. It's still at risk from drips if another is painted above it."
        </li>
      </ul>
      <p class="muted">{caution}</p>
      <footer><button class="primary" on.click={@is_open = false}>"Close"</button></footer>
    </div>
  </dialog.Dialog>
}
