// The few figures by which a plan is judged.
import ./document
import ./rules/rect { area_of }
import ./words { percent, square_metres }

pub view Totals() {
  schedule = document.schedule
  whole = schedule.scene_area()

  <dl class="totals">
    <div><dt>"Setups"</dt><dd>{schedule.setups.size}</dd></div>
    <div><dt>"Tower moves"</dt><dd>{schedule.move_count()}</dd></div>
    <div><dt>"Reached"</dt><dd>{share_of(whole - schedule.missed_area(), whole)}</dd></div>
    <div><dt>"In comfort"</dt><dd>{share_of(schedule.area_at(:comfortable), whole)}</dd></div>
    <div class="risk">
      <dt>"At risk from drips"</dt><dd>{square_metres(area_of(document.at_risk))}</dd>
    </div>
  </dl>
}

// With no scene left to paint, there's nothing to take a share of.
fn share_of(part: Int, whole: Int) -> Text {
  if whole == 0 { "–" } else { "{percent(part, whole)}%" }
}
