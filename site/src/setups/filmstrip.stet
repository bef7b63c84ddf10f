// The stages in order, to choose one from.
import icons { Icon }
import ../document
import ../drawing/thumbnail { Thumbnail }
import ../focus
import ../words { stage_name }
import ./towers

pub view Filmstrip() {
  <div class="filmstrip" role="group" aria-label="The order of work">
    <Frame name="Whole plan" stage={none} on.click={focus.show_whole_plan()}/>
    for stage in 0..=document.schedule.floor_stage() {
      <Frame
        name={stage_name(document.schedule, stage)}
        stage={stage}
        on.click={focus.show_stage(stage)}
      />
    }
    <button class="plain add" on.click={towers.add_new()}>
      <Icon name={icons.plus}/>"New setup"
    </button>
  </div>
}

view Frame(name: Text, stage: Int?, on.click) {
  <button class="plain" aria-pressed={focus.stage == stage} on.click={on.click()}>
    <Thumbnail wall={document.project.wall} schedule={document.schedule} stage={stage}/>
    <span>{name}</span>
  </button>
}
