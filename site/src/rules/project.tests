import ./helpers { any_project }

test "a project reads back as it was saved" (seed: u64) {
  project = any_project(seed)
  expect read_project(json.encode(project)) == project
}
