// Counts of the colony's ants, as they are now and as they will be.
import ./ant { Ant }
import ./calendar { days, flight_day, hours_per_day }
import ./castes { Caste, Job }
import ./colony { Colony }

// One caste's ants. `away` are filling in at another caste's job, and `aging` will be dead by the
// time that an ant ordered now has hatched.
pub data Crew {
  adults: Int,
  idle: Int,
  away: Int,
  aging: Int,
  brood: Int,
  days_to_next_hatch: Int?,
}

pub fn crew_of(colony: Colony, caste: Caste) -> Crew {
  now = colony.now
  adults = colony.ants.filter(ant => ant.caste == caste and ant.stage(now) == :adult)
  brood = colony.ants.filter(ant => ant.caste == caste and ant.stage(now) == :brood)
  Crew {
    adults: adults.size,
    idle: adults.count(ant => ant.task is none),
    away: adults.count(ant => job_of(ant) is some(job) and job.specialist != caste),
    aging: adults.count(ant => ant.stage(now + days(caste.brood_days)) == :dead),
    brood: brood.size,
    days_to_next_hatch: brood.map(ant => (ant.hatches_at() - now).ceil_div(hours_per_day)).min(),
  }
}

fn job_of(ant: Ant) -> Job? { ant.task.map(task => task.chore.job()) }

// How many adults of a caste there are at the start of each day of the season, if no more are
// ordered.
pub fn headcounts(ants: [Ant], caste: Caste) -> List<Int> {
  var counts = List.filled(flight_day + 1, 0)
  for ant in ants {
    if ant.caste != caste { continue }
    first_day = max(ant.hatches_at().ceil_div(hours_per_day), 0)
    end_day = min(ant.dies_at().ceil_div(hours_per_day), counts.size)
    for day in first_day..end_day { counts[day] += 1 }
  }

  counts
}

pub fn adults_at(colony: Colony, caste: Caste, hour: Int) -> Int {
  colony.ants.count(ant => ant.caste == caste and ant.stage(hour) == :adult)
}

pub fn workers(colony: Colony) -> Int {
  Job.all.sum(job => adults_at(colony, job.specialist, colony.now))
}

// Hatched or not, these will all fly.
pub fn queens(colony: Colony) -> Int { colony.ants.count(ant => ant.caste == :queen) }

// With no workers, hatched or not, and no fungus for a single ant, no work can ever be done again.
// Any queens will still fly.
pub fn has_died_out(colony: Colony) -> Bool {
  colony.ants.all(ant => ant.caste == :queen or ant.stage(colony.now) == :dead)
    and Caste.all.all(caste => colony.garden.fungus < caste.cost)
}
