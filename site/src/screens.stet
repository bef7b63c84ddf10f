// The page's screens, in the order that a new plan goes through them.
pub table Screen | label: Str {
  wall           | "Wall"
  parts          | "Parts"
  setups         | "Setups"
  sheet          | "Sheet"
}

pub var current = Screen.setups

pub fn go_to(screen: Screen) { @current = screen }
