// The sheet that's printed or sent for the scaffolder.
import icons { Icon }
import widgets/toasts
import ../document
import ../drawing/thumbnail { Thumbnail }
import ../lists { HighSteps, PartsList, WorkList }
import ../shortfalls { Shortfalls }
import ../totals { Totals }
import ../words { change_before, metres, stage_name }
import ./instructions { caution, instructions, message }
import ./tables { BorrowTable, SceneTable }

action copy_message() {
  skip if running

  if await Clipboard.write(message(document.project, document.schedule)) {
    toasts.show("Copied, ready to paste into a message.", kind: :success)
  } else {
    toasts.show("This browser wouldn't copy it. Print the sheet instead.", kind: :warning)
  }
}

pub view SheetScreen() {
  wall = document.project.wall

  <article class="sheet">
    <header>
      <div>
        <h2>{document.project.title}</h2>
        <p class="muted">
          "The wall is {metres(wall.width)} wide and {metres(wall.height)} high. Legs are measured from its left corner, and platforms from the main floor."
        </p>
      </div>
      <div class="send">
        <button on.click={copy_message()}><Icon name={icons.clipboard}/>"Copy as a message"</button>
        <button class="primary" on.click={Window.print()}>
          <Icon name={icons.printer}/>"Print"
        </button>
      </div>
    </header>
    <div class="standing"><Totals/><Shortfalls/></div>
    <div class="tables">
      <section><h3>"To borrow"</h3><BorrowTable/></section>
      <section><h3>"Scenes"</h3><SceneTable/></section>
    </div>
    for stage in 0..=document.schedule.floor_stage() { <StageCard stage={stage}/> }
    <p class="muted caution">{caution}</p>
  </article>
}

view StageCard(stage: Int) {
  (schedule, wall) = (document.schedule, document.project.wall)

  <section class="stage">
    <Thumbnail wall={wall} schedule={schedule} stage={stage}/>
    <div>
      <h3>{stage_name(schedule, stage)}</h3>
      <p>{change_before(schedule, stage)}</p>
      if schedule.setups.get(stage) is some(standing) {
        <dl>
          for each in instructions(standing, wall) { <dt>{each.subject}</dt><dd>{each.detail}</dd> }
        </dl>
        <PartsList setup={standing}/>
      } else {
        <HighSteps/>
      }
    </div>
    <div><h4>"Painted from here"</h4><WorkList stage={stage}/></div>
  </section>
}
