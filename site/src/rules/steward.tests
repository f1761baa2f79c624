import ./calendar { flight_hour }
import ./colony { last_call_hour, queens_needed }

test "the steward raises a flight" {
  colony = play(Forest.grow(each(1..=12)), flight_hour)
  expect colony.adults(:queen, flight_hour) >= queens_needed
}

test "a colony of just one size of worker never affords a flight" {
  job = Job.all[each(0..4)]
  var colony = Colony.found(Forest.grow(2))
  while colony.now < last_call_hour {
    colony.pass_hour()
    _ = try_order(edit colony, if colony.now < days(40) { job.specialist } else { :queen })
  }

  expect colony.adults(:queen, flight_hour) < 3
}
