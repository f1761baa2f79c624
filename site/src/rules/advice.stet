// Reads the state of the line, and picks the one thing that the player most needs to hear.
import ./calendar { days }
import ./castes { Caste, Job }
import ./census { crew_of }
import ./colony { Colony, last_call_hour }
import ./forest { bitter_plant_count }
import ./plants { Plant }

// From this day on, a worker would hatch too late to earn much more than it cost.
const saving_day = 76

// A backlog this long means that a job is falling behind.
const long_backlog = 9

pub type Advice =
  | begin
  | grow_evenly
  | replace(Caste)
  | relieve(Job)
  | help_is_coming(Job)
  | open_a_trail
  | save_for_queens
  | last_call
  | wait_for_flight
  | died_out

pub fn advise(colony: Colony) -> Advice {
  if colony.now == 0 { return :begin }
  if census.has_died_out(colony) { return :died_out }
  if colony.now >= last_call_hour {
    return if colony.refusal(:queen) is none { :last_call } else { :wait_for_flight }
  }

  if colony.now >= days(saving_day) { return :save_for_queens }

  workers = Job.all.map(job => job.specialist)
  if workers.first_where(caste => is_dwindling(colony, caste)) is some(caste) {
    return :replace(caste)
  }

  if is_short_of_leaves(colony) { return :open_a_trail }
  job = bottleneck(colony) else return :grow_evenly
  crew = crew_of(colony, job.specialist)
  if (crew.brood - crew.aging) * 2 >= crew.adults { :help_is_coming(job) } else { :relieve(job) }
}

// By the time that a new order could hatch, a quarter of the caste will be gone, or all of it.
fn is_dwindling(colony: Colony, caste: Caste) -> Bool {
  crew = crew_of(colony, caste)
  (crew.adults + crew.brood - crew.aging) * 4 <= crew.adults * 3
}

fn is_short_of_leaves(colony: Colony) -> Bool {
  open_trails = Plant.all.count(plant => colony.line.trail(plant) == :open)
  open_trails < Plant.all.size - bitter_plant_count and colony.line.backlogs().cut < 6
}

// A slow job makes ants from other jobs fill in, so their backlogs grow too. Haulers fill in for
// gardeners, carriers for haulers, and cutters for carriers, so the cause is the first in this
// list.
fn bottleneck(colony: Colony) -> Job? {
  backlogs = colony.line.backlogs()
  [Job.tend, :haul, :carry].first_where(job => backlogs.of(job) >= long_backlog)
}
