import ./census
import ./colony { queens_needed }
import ./forest { Forest }

test "the steward raises a flight, and has a living nest to see it off" {
  colony = play(each(1..=12), flight_hour).colony
  expect colony.adults(:queen, flight_hour) >= queens_needed and census.workers(colony) >= 10
}

test "a colony of just one size of worker never affords a flight" {
  job = Job.all[each(0..4)]
  var colony = Colony.found(Forest.grow(2))
  while colony.now < last_call_hour {
    colony.pass_hour()
    colony.order(if colony.now < days(40) { job.specialist } else { :queen }) catch _ { continue }
  }

  expect colony.adults(:queen, flight_hour) < 3
}
