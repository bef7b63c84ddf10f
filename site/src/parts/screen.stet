// What can be borrowed, and who will climb it.
import icons { Icon }
import ../document
import ../drawing/painter { PainterFigure }
import ../drawing/shades { Shading }
import ../number_fields { count_field, stature_field }
import ../rules/kit { Count, Part, max_count }
import ../rules/reach { Painter, Stature }
import ../rules/rect { Point, Rect }
import ../rules/shading { Shade, Shaded }
import ../summary { Summary }
import ../words { metres }
import ./part_picture { PartPicture }

pub view PartsScreen() {
  <div class="workspace">
    <section class="kit">
      <h2>"What can you borrow?"</h2>
      <p class="muted">
        "Each leg is a stack of frames on two jacks. Each bay takes a brace for every frame in the stack, and each platform takes a guardrail."
      </p>
      <ul class="cards">
        for part in Part.all { <PartCard part={part}/> }
      </ul>
    </section>
    <aside class="panel">
      <Summary/>
      <PainterSettings/>
    </aside>
  </div>
}

fn set_count(part: Part, wanted: Int) {
  count = Count.of(wanted) else return
  document.change(project => project.kit.counts[part] = count)
}

view PartCard(part: Part) {
  count = document.project.kit.available(part)
  used = document.schedule.most_needed(part)

  <li>
    <PartPicture part={part}/>
    <div><b>{part.label}</b>" "<small>{part.size}</small></div>
    <div class="stepper">
      <button
        class="icon"
        aria-label="One {part.label.lower_ascii()} fewer"
        disabled={count == 0}
        on.click={set_count(part, count - 1)}
      >
        <Icon name={icons.minus}/>
      </button>
      <input
        inputmode="numeric"
        aria-label={count_field(part).label}
        value={count}
        on.change={set_count(part, value)}
      />
      <button
        class="icon"
        aria-label="One {part.label.lower_ascii()} more"
        disabled={count == max_count}
        on.click={set_count(part, count + 1)}
      >
        <Icon name={icons.plus}/>
      </button>
    </div>
    <small class="use">
      if used == 0 { "Not used in this plan" } else { "Up to {used} in use at once" }
    </small>
  </li>
}

fn set_height(height: Stature) { document.change(project => project.painter.height = height) }

view PainterSettings() {
  painter = document.project.painter

  <section>
    <h2>"The painter"</h2>
    <label>
      {stature_field().label}
      <input inputmode="numeric" value={painter.height} on.change={set_height(value)}/>
    </label>
    <ReachChart painter={painter}/>
  </section>
}

view ReachChart(painter: Painter) {
  bands = [
    (Shade.stretching, painter.stretches_above(), painter.highest_reach()),
    (Shade.comfortable, painter.stoops_below(), painter.stretches_above()),
    (Shade.stooping, 0, painter.stoops_below()),
  ]

  <svg class="reach" viewBox="-12 -262 400 280" role="img" aria-label="The painter's reach">
    for (shade, bottom, top) in bands key shade {
      <Shading layers={[Shaded { shade, pieces: [Rect { left: 0, bottom, right: 170, top }] }]}/>
      <text x="180" y={-(bottom + top) / 2 + 5}>"{shade.label} to {metres(top)}"</text>
    }
    <rect class="deck" x="-4" y="0" width="178" height="8" rx="2"/>
    <PainterFigure
      painter={painter}
      feet={Point { x: 65, y: 0 }}
      brush={Point { x: 125, y: painter.height * 9 / 10 }}
    />
  </svg>
}
