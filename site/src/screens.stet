// Which of the page's tabs is showing.
pub table Screen | label: Str {
  bench          | "Testing"
  solvents       | "Solvents"
  report         | "Report"
}

pub var showing = Screen.bench

pub fn show(screen: Screen) { @showing = screen }
