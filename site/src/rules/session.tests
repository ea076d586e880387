import ./trail

// With so few places and canopies, the steps often meet the same one again.
type Few = Int where 0 <= it < 3
type Step = visit(Few) | find(Few, Few) | shade(Few) | drag_on(Few) | undo | redo

const places: List<Place> = [:trail(0), :wild(:copse), :wild(:wood)]

fn sample(number: Few) -> Canopy { Canopy(trail.stops[number].grove) }

// The model of one grove is a row of samples, with a finger on the one that shows.
data Row { samples: List<Few> = [0], at: Int = 0 }

test "a session agrees with a plain row of canopies for each grove" (steps: List<Step>) {
  var session = Session(places[0], sample(0))
  var rows = List.filled(places.size, Row {}), here = 0
  for step in steps {
    match step {
      :visit(there) => {
        here = there
        session.open(places[here], sample(rows[here].samples[rows[here].at]))
      }
      :find(there, found) => {
        here = there
        session.open(places[here], sample(found))
        if found != rows[here].samples[rows[here].at] { rows[here] = Row { samples: [found] } }
      }
      :shade(next) => {
        session.change(sample(next))
        at = rows[here].at + 1
        rows[here] = Row { samples: rows[here].samples[..at] + [next], at }
      }
      :drag_on(next) => {
        session.change(sample(next), is_new_step: false)
        rows[here].samples[rows[here].at] = next
      }
      :undo => {
        session.undo()
        if rows[here].at > 0 { rows[here].at -= 1 }
      }
      :redo => {
        session.redo()
        if rows[here].at + 1 < rows[here].samples.size { rows[here].at += 1 }
      }
    }

    row = rows[here]
    expect session.place == places[here] and session.canopy() == sample(row.samples[row.at])
    expect (session.can_undo(), session.can_redo()) == (row.at > 0, row.at + 1 < row.samples.size)
  }
}

test "Undo reaches back through five thousand steps" {
  var session = Session(places[0], sample(0))
  session.open(each(places), sample(0))
  for step in 1..=5000 { session.change(sample(step % 3)) }
  for step in reverse 0..5000 {
    expect session.undo() and session.canopy() == sample(step % 3)
  }

  expect not session.can_undo()
}
