// Reads the state of the line, and picks the one thing that the player most needs to hear.
import ./calendar { days }
import ./castes { Caste, Job }
import ./census { crew_of }
import ./colony { Colony, last_call_hour }
import ./plants { Plant }

// From this day on, it's too late for a bigger colony to repay its cost before the last call.
pub const saving_day = 76

// It's still worth replacing a worker that can work for this long before then.
const payback_days = 10

// A backlog this long means that a job is falling behind.
const long_backlog = 9

// A backlog of ripe leaves this short means that the cutters have caught up with the plants.
const short_backlog = 6

pub type Advice =
  | begin
  | grow_evenly
  | grow_and_sample
  | replace(Caste)
  | none_left(Caste)
  | relieve(Job)
  | help_is_coming(Job)
  | open_a_trail(Plant)
  | take_a_sample
  | wait_for_verdict
  | save_for_queens
  | last_call
  | wait_for_flight
  | died_out

pub fn advise(colony: Colony) -> Advice {
  // A player is told that the colony has died out just when there's no worker, hatched or not, and
  // too little fungus for any ant.
  claim (result == :died_out)
    == (colony.now > 0
      and (every caste: Caste { colony.garden.fungus < caste.cost })
      and every ant in colony.ants { ant.caste == :queen or ant.stage(colony.now) == :dead })

  // The last call comes just when it can be answered, and nobody is told to wait while it can.
  claim (result == :last_call) == (colony.now == 112 * 24 and colony.garden.fungus >= 200)
  claim if result == :wait_for_flight { colony.now >= 112 * 24 }

  // A shortage is only ever said to be coming while there's an ant of that caste at work.
  claim if result is :replace(caste) {
    any ant in colony.ants { ant.caste == caste and ant.stage(colony.now) == :adult }
  }

  // None is said to be left only if there's none, hatched or not.
  claim if result is :none_left(caste) {
    every ant in colony.ants { ant.caste != caste or ant.stage(colony.now) == :dead }
  }

  // It names only a plant that can be opened, and that the digested leaves prove wholesome.
  claim if result is :open_a_trail(plant) {
    colony.line.trail(plant) == :unexplored
      and every other: Plant { not colony.garden.could_blame(plant, other) }
  }

  if colony.now == 0 { return :begin }
  if census.has_died_out(colony) { return :died_out }
  if colony.now >= last_call_hour {
    return if colony.refusal(:queen) is none { :last_call } else { :wait_for_flight }
  }

  workers = Job.all
    .map(job => job.specialist)
    .filter(caste => colony.now + days(caste.brood_days + payback_days) <= last_call_hour)
  if workers.first_where(caste => is_dwindling(colony, caste)) is some(caste) {
    return if census.adults_at(colony, caste, colony.now) == 0 {
      :none_left(caste)
    } else {
      :replace(caste)
    }
  }

  if colony.now >= days(saving_day) { return :save_for_queens }
  can_sample = Plant.all.any(plant => colony.tag_of(plant).can_sample)
  if colony.may_find_more_plants() and colony.line.backlogs().cut < short_backlog {
    if Plant.all.first_where(plant => colony.is_safe_to_open(plant)) is some(plant) {
      return :open_a_trail(plant)
    }

    if can_sample { return :take_a_sample }
    if colony.awaits_verdict() { return :wait_for_verdict }
  }

  job = bottleneck(colony) else return if can_sample { :grow_and_sample } else { :grow_evenly }
  crew = crew_of(colony, job.specialist)
  if (crew.brood - crew.aging) * 2 >= crew.adults { :help_is_coming(job) } else { :relieve(job) }
}

// By the time that a new order could hatch, a quarter of the caste will be gone, or all of it.
fn is_dwindling(colony: Colony, caste: Caste) -> Bool {
  crew = crew_of(colony, caste)
  (crew.adults + crew.brood - crew.aging) * 4 <= crew.adults * 3
}

// A slow job makes ants from other jobs fill in, so their backlogs grow too. Haulers fill in for
// gardeners, carriers for haulers, and cutters for carriers, so the cause is the first in this
// list.
fn bottleneck(colony: Colony) -> Job? {
  backlogs = colony.line.backlogs()
  [Job.tend, :haul, :carry].first_where(job => backlogs.of(job) >= long_backlog)
}
