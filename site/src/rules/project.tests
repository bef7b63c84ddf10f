import ./helpers { any_project }
import ./schedule { schedule_for }

test "a project reads back as it was saved" (seed: u64) {
  project = any_project(seed)
  expect read_project(json.encode(project)) == project
}

// The proofs are about calls that return, and a file may hold anything that the types allow.
test "any project that can be read gets a schedule" (written: Project) {
  project = read_project(json.encode(written)) else return
  schedule = schedule_for(project)
  expect schedule.setups.size + schedule.set_aside.size == written.towers.size
}
