// How hard the pile is shuffled. In a sweep, each stack is offered one move, on average. A shape
// takes tens of thousands of sweeps to settle, so only the quickest pace does that as you watch.
pub table Pace | label: Str | sweeps_per_second: F32 {
  still        | "Still"    | 0
  drip         | "Drip"     | 0.4
  simmer       | "Simmer"   | 12
  boil         | "Boil"     | 2500
}
