// What has to be borrowed, and which setups reach each scene.
import fields { Fields }
import extra/data_table { column }
import ../document
import ../rules/kit { Part }
import ../words { percent, square_metres, where_to_paint }

data PartRow { part: Text, size: Text, needed: Int, available: Int }
data SceneRow { id: Int, scene: Text, stages: Text, comfortable: Int?, missed: Int, at_risk: Int }

PartRow is Fields
SceneRow is Fields

pub view BorrowTable() {
  live rows = Part.all
    .map(part => PartRow {
      part: part.label,
      size: part.size,
      needed: document.schedule.most_needed(part),
      available: document.project.kit.available(part),
    })
    .filter(row => row.needed > 0)
  live columns = [
    column("part", "Part"),
    column("size", "Size"),
    column("needed", "Needed", numeric: true),
    column("available", "Available", numeric: true),
  ]
  live table = data_table.table(@rows, row => row.part, @columns)

  <data_table.Table
    table={@table}
    label="Parts to borrow"
    empty="No parts are needed."
    cards={false}
    id="borrow"
  />
}

pub view SceneTable() {
  live rows = document.project.wall.all(:scene).map(scene => {
    coverage = document.schedule.coverage_of(scene)
    SceneRow {
      id: scene.id,
      scene: scene.title(),
      stages: where_to_paint(document.schedule, scene),
      comfortable: coverage.map(left => percent(left.area_at(:comfortable), scene.area.area())),
      missed: coverage?.missed_area() else 0,
      at_risk: document.area_at_risk(scene),
    }
  })

  live columns = [
    column("scene", "Scene"),
    column("stages", "Painted from", cell_class: "wrap"),
    column("comfortable", "In comfort", numeric: true),
    column("missed", "Unreachable", numeric: true),
    column("at_risk", "At risk", numeric: true),
  ]
  live table = data_table.table(@rows, row => "{row.id}", @columns, is_paged: false)

  <data_table.Table table={@table} label="Scenes" empty="No scenes are drawn." id="scenes">
    view cell(row, field) {
      match field {
        "comfortable" => if row.comfortable is some(share) { "{share}%" } else { "–" }
        "missed" => <Trouble area={row.missed}/>
        "at_risk" => <Trouble area={row.at_risk}/>
        else => "{@table.cell_text(row, field)}"
      }
    }
  </data_table.Table>
}

view Trouble(area: Int) {
  if area == 0 { "None" } else { <b class="danger">{square_metres(area)}</b> }
}
