// How figures and faults are put into words.
import ./rules/coverage { Place }
import ./rules/kit { jack_travel, rung_spacing }
import ./rules/schedule { Schedule }
import ./rules/setup { Fault, Setup }
import ./rules/tower { headroom_rungs }
import ./rules/wall { Item, Wall }

// It shows centimetres only where there are some, as in "4.5 m" and "4.55 m".
pub fn metres(cm: Int) -> Text {
  "{(F64(cm) / 100.0).to_fixed(if cm % 10 == 0 { 1 } else { 2 })} m"
}

pub fn range_advice(least: Int, most: Int) -> Text { "Enter {metres(least)} to {metres(most)}." }

// It rounds up, so that a sliver never reads as nothing.
pub fn square_metres(square_cm: Int) -> Text {
  "{(F64(square_cm.ceil_div(100)) / 100.0).to_fixed(2)} m²"
}

// It rounds down, so that only the whole reads as 100.
pub fn percent(part: Int, whole: Int) -> Int {
  if whole == 0 { 0 } else { part * 100 / whole }
}

// As in “Step”, “Drum” and “Door”.
pub fn titles_of(items: [Item]) -> Text {
  var titles = items.map(item => "“{item.title()}”")
  last = titles.pop() else return ""
  if titles.is_empty() { last } else { "{titles.join(", ")} and {last}" }
}

pub fn stage_name(schedule: Schedule, stage: Int) -> Text {
  if stage == schedule.floor_stage() { "Floor" } else { "Setup {stage + 1}" }
}

// As in "Setups 1, 3 and the floor".
pub fn stage_list(schedule: Schedule, stages: [Int]) -> Text {
  numbers = stages.filter(stage => stage != schedule.floor_stage()).map(stage => "{stage + 1}")
  if numbers.is_empty() {
    return if stages.is_empty() { "No setup" } else { "The floor" }
  }

  setups = "{if numbers.size == 1 { "Setup" } else { "Setups" }} {numbers.join(", ")}"
  if numbers.size < stages.size { "{setups} and the floor" } else { setups }
}

pub fn where_to_paint(schedule: Schedule, scene: Item) -> Text {
  coverage = schedule.coverage_of(scene) else return "Already painted"
  stage_list(schedule, coverage.stages())
}

pub fn place_name(schedule: Schedule, found: Place?) -> Text {
  place = found else return "No platform"
  if place.stage == schedule.floor_stage() { return "The floor" }
  "Setup {place.stage + 1}, platform at {metres(place.stance.level)}"
}

// What the scaffolder does to get from the stage before to this one.
pub fn change_before(schedule: Schedule, stage: Int) -> Text {
  setup = schedule.setups.get(stage) else {
    return if stage == 0 { "No tower is needed for this." } else { "Take the tower down." }
  }

  if stage == 0 {
    return "Put the tower up {metres(setup.tower.left)} from the left corner."
  }

  before = schedule.setups[stage - 1]
  shift = setup.tower.left - before.tower.left
  if setup.tower.stands_where(before.tower) {
    restack = if setup.lifts() == before.lifts() { "" } else { " restack its frames," }
    return "Leave the tower where it is,{restack} and rehang the platforms."
  }

  if shift == 0 { return "Keep the left leg where it is, and change the bays." }
  "Move the tower {metres(shift.abs())} to the {if shift > 0 { "right" } else { "left" }}."
}

// It's none for a bay that has no fixture between its legs.
pub fn straddle_warning(setup: Setup, bay: Int, wall: Wall) -> Text? {
  fixtures = setup.fixtures_in(bay, wall)
  if fixtures.is_empty() { return none }
  "It straddles {titles_of(fixtures)}, so check that the braces clear {if fixtures.size == 1 { "it" } else { "them" }}."
}

pub fn explain(fault: Fault) -> Text {
  match fault {
    :past_the_wall => "The tower would run past the end of the wall."
    :off_limits(name) => "The floor at “{name}” is off limits."
    :foot_on(name) => "A leg would stand on “{name}”."
    :foot_on_edge => "A leg would stand on the edge of a step."
    :too_uneven => "The steps differ by more than the {metres(jack_travel)} that jacks make up."
    :no_platform => "A setup needs at least one platform."
    :no_headroom => "Platforms in one bay have to be {metres(headroom_rungs * rung_spacing)} apart."
    :platform_hits(name) => "A platform would run into “{name}”."
    :too_tall => "The frames would rise above the top of the wall."
    :short_of(part, needed, available) =>
      "It needs {part.counted(needed)}, and you have {available}."
  }
}

expect [metres(0), metres(450), metres(1005)] == ["0.0 m", "4.5 m", "10.05 m"]

expect [square_metres(0), square_metres(1), square_metres(25_000)]
  == ["0.00 m²", "0.01 m²", "2.50 m²"]

expect [percent(0, 0), percent(999, 1000), percent(5, 5)] == [0, 99, 100]
