import ../focus
import ../summary { Summary }
import ./details { PlanDetails, StageDetails }
import ./filmstrip { Filmstrip }
import ./plan_board { PlanBoard }

pub view SetupsScreen() {
  <div class="workspace" style.--board-room="16rem">
    <section class="drawing" aria-label="Drawing">
      <PlanBoard/>
      <Filmstrip/>
    </section>
    <aside class="panel">
      <Summary/>
      if focus.stage is some(stage) { <StageDetails stage={stage}/> } else { <PlanDetails/> }
    </aside>
  </div>
}
