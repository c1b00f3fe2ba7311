// A teacher adjusts a grade scale, and regrades only the students whom each edit affects.
import bands { Band, Bands, Change }

const scores: List<(Text, Int)> = [("Ada", 97), ("Ben", 74), ("Cho", 68), ("Dev", 61), ("Eli", 42)]

fn print_scale(grades: Bands) {
  Console.print("  " + grades.all.map(band => "{band.name} {band.low}-{band.high}").join(", "))
}

fn regrade(changes: [Change]) {
  for change in changes {
    for (student, score) in scores {
      if change.low <= score <= change.high {
        Console.print("  {student} ({score}) goes from {change.from} to {change.to}")
      }
    }
  }
}

fn main() {
  var grades = Bands.new([
    Band { name: "F", low: 0, high: 59 },
    Band { name: "D", low: 60, high: 69, min_width: 5, is_low_locked: true },
    Band { name: "C", low: 70, high: 79, min_width: 5 },
    Band { name: "B", low: 80, high: 89, min_width: 5 },
    Band { name: "A", low: 90, high: 100, min_width: 5 },
  ])

  Console.print("The pass mark is locked at 60.")
  print_scale(grades)

  Console.print("Starting B at 72 pushes C down.")
  regrade(grades.move_boundary(below: "B", to: 72))
  print_scale(grades)

  Console.print("Starting B at 65 would push the pass mark.")
  regrade(grades.move_boundary(below: "B", to: 65) catch refusal {
    Console.print("  Refused: {refusal}")
    []
  })

  Console.print("A+ is split from A.")
  regrade(grades.split("A", at: 97, new_name: "A+"))
  print_scale(grades)

  Console.print("D is removed, and C takes its scores.")
  regrade(grades.remove("D", into: "C"))
  print_scale(grades)
}
