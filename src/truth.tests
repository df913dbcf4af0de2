// What really happened on a simulated day, worked out slowly from the trains' own visits by the
// rules in NOTES.md. It uses none of the program.
import ./railway { Railway, Trip, Visit }

// A trip that was made, with the visits from its origin to its destination.
pub data Run { name: Text, trip: Trip, visits: List<Visit> }

pub fn Run.is_listed(self) -> Bool { @trip.name is not none }

// When it left a visit.
pub fn Run.left(self, k: Int) -> Int { @visits[k + 1].entered }

pub fn Run.lateness(self, k: Int) -> Int { @left(k) - @trip.due[k] }

// The runs are in order of departure.
pub data Truth { day: Railway, runs: List<Run> }

// Takes a day on which every train finished.
pub fn Truth.new(day: Railway) -> Truth {
  var runs = List<Run>()
  for train in day.trains {
    var first = 0
    for trip in train.trips {
      runs.push(Run { name: "", trip, visits: train.visits[first..first + trip.due.size + 1] })
      first += trip.due.size
    }
  }

  // Trains that left out of order on one route get each other's names.
  runs.sort_by(run => run.left(0))
  var booked = runs.map(run => run.trip).sorted_by(trip => trip.due[0]), unlisted = 0
  for edit run in runs {
    next = booked.find_where(trip => trip.from == run.trip.from and trip.to == run.trip.to)
    run.trip = booked.remove(next else panic("its own is there"))
    if not run.is_listed() { unlisted += 1 }
    run.name = run.trip.name else "unlisted #{unlisted}"
  }

  Truth { day, runs }
}
