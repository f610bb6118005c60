// The three computers, in the order that their logs are given.
pub table Computer | label: Str {
  a                | "A"
  b                | "B"
  c                | "C"
}
