// The fields and buttons that change a tower.
import icons { Icon }
import ../document
import ../length_field { LengthField }
import ../rules/kit { rail_height }
import ../rules/setup { Setup }
import ../rules/tower { Bay, Rung, Span, all_rungs, max_bays }
import ../words { metres, straddle_warning }
import ./towers

pub view TowerControls(setup: Setup) {
  tower = setup.tower

  <div class="position">
    <LengthField label="Left leg at" cm={tower.left} on.change={towers.move_to(tower, value)}/>
    <button
      class="icon"
      aria-label="Move left"
      data-tip="Move left"
      on.click={towers.nudge(tower, false)}
    >
      <Icon name={icons.arrow_left}/>
    </button>
    <button
      class="icon"
      aria-label="Move right"
      data-tip="Move right"
      on.click={towers.nudge(tower, true)}
    >
      <Icon name={icons.arrow_right}/>
    </button>
    <button disabled={tower.bays.size == max_bays} on.click={towers.add_bay(tower)}>
      "Add a bay"
    </button>
    <button
      class="ghost icon"
      aria-label="Remove this setup"
      data-tip="Remove this setup"
      on.click={towers.remove(tower.id)}
    >
      <Icon name={icons.trash}/>
    </button>
  </div>
  for index, bay in tower.bays key index { <BayControls setup={setup} index={index} bay={bay}/> }
}

pub view OrderControls(setup: Setup, stage: Int) {
  <div class="order" role="group" aria-label="Place in the order">
    <button
      class="small"
      disabled={stage == 0}
      on.click={towers.swap_with_stage(setup.tower, stage - 1)}
    >
      <Icon name={icons.chevron_left}/>"Earlier"
    </button>
    <button
      class="small"
      disabled={stage + 1 == document.schedule.floor_stage()}
      on.click={towers.swap_with_stage(setup.tower, stage + 1)}
    >
      "Later"<Icon name={icons.chevron_right}/>
    </button>
  </div>
}

view BayControls(setup: Setup, index: Int, bay: Bay) {
  tower = setup.tower
  name = "bay {index + 1}"

  <div class="bay" role="group" aria-label="Bay {index + 1}">
    <div class="heading">
      <b>"Bay {index + 1}"</b>
      <div class="segmented">
        for span in Span.all {
          <button
            class="small"
            aria-pressed={span == bay.span}
            on.click={towers.rebuild(tower.with_span(index, span))}
          >
            "{span.label} {metres(span.length)}"
          </button>
        }
      </div>
      if tower.bays.size > 1 {
        <button
          class="ghost icon small"
          aria-label="Remove {name}"
          on.click={towers.rebuild(tower.without_bay(index))}
        >
          <Icon name={icons.x}/>
        </button>
      }
    </div>
    <div class="platforms">
      for i, rung in bay.rungs key i {
        <PlatformControl setup={setup} bay={index} rung={rung} name="platform {i + 1} of {name}"/>
      }
      <button
        class="ghost small"
        aria-label="Add a platform to {name}"
        on.click={towers.add_platform(tower, index)}
      >
        <Icon name={icons.plus}/>"Platform"
      </button>
    </div>
    if straddle_warning(setup, index, document.project.wall) is some(warning) {
      <p class="warning straddle">{warning}</p>
    }
  </div>
}

view PlatformControl(setup: Setup, bay: Int, rung: Rung, name: Text) {
  choices = all_rungs()
    .filter(choice => setup.level_of(choice) + rail_height <= document.project.wall.height)

  <span class="platform">
    <select
      aria-label="Height of {name}"
      value={rung}
      on.change={towers.rebuild(setup.tower.with_platform_moved(bay, rung, value))}
    >
      for choice in choices.reversed() {
        <option value="{choice}">{metres(setup.level_of(choice))}</option>
      }
    </select>
    <button
      class="ghost icon small"
      aria-label="Remove {name}"
      on.click={towers.rebuild(setup.tower.without_platform(bay, rung))}
    >
      <Icon name={icons.x}/>
    </button>
  </span>
}
