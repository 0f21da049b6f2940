// A program that uses the package. A help desk needs two people on duty from 8:00 to 20:00.

import coverage { Handle, Line, Span }

const opening_hours = Span(8, 20)
const needed = 2

fn hours(span: Span) -> Text { "{span.start}:00 to {span.end}:00" }

fn main() {
  var rota = Line(), names = Map<Handle, Text>()
  for (name, start, end) in [("Ann", 8, 14), ("Bo", 8, 16), ("Cy", 13, 20), ("Di", 11, 15)] {
    names[rota.add(Span(start, end))] = name
  }

  for run in rota.profile(opening_hours) { Console.print("{hours(run.span)}: {run.depth} on duty") }

  Console.print("Fully staffed for {rota.covered_length(needed, opening_hours)} hours")
  if rota.deepest() is some(peak) { Console.print("Most staff from {hours(peak.span)}") }

  if rota.next_thin(needed, opening_hours) is some(gap) {
    names[rota.add(gap)] = "Ed"
    Console.print("Ed is called in from {hours(gap)}")
  }

  for shift in rota.withdraw_spares(needed) { Console.print("{names[shift]} can have the day off") }

  for shift in rota.handles() {
    for gap in rota.exposed_by(shift, needed) {
      Console.print("{names[shift]} would be missed from {hours(gap)}")
    }
  }
}
