// Each topic is on one board. `hue` picks the color of its badge.
pub table Board | label: Str      | hue: Int {
  general       | "General"       | 1
  introductions | "Introductions" | 2
  questions     | "Questions"     | 3
  show_and_tell | "Show and tell" | 4
}
