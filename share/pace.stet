// How long a skater has for a turn, including their bargaining.
pub table Pace | turn_time: Duration | label: Str {
  quick        | 45s                 | "45 seconds"
  steady       | 2m                  | "2 minutes"
  daily        | 24h                 | "A day"
}
