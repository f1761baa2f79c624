// The terms that the colony's claims are written in. None of this runs.
import ./ant { Ant }
import ./castes { Job, is_right_choice }
import ./forest { Floods, Forest }
import ./garden { Garden }
import ./line { Chore, Line }
import ./loads { loads_at }
import ./plants { Plant }

pub spec fn only_adults_work(ants: [Ant], now: Int) -> Bool {
  every ant in ants { ant.task is none or ant.stage(now) == :adult }
}

pub spec fn trips_meet_the_weather(ants: [Ant], forest: Forest) -> Bool {
  every ant in ants {
    if ant.task is some(task) { forest.has_weather(task.floods, task.started_at) }
  }
}

// An ant keeps its task until the hour that it's due, unless it dies first. It's then at the task's
// end, and any new task of its starts from there, in this very hour.
pub spec fn keep_to_their_tasks(ants: [Ant], before: [Ant], now: Int) -> Bool {
  ants.size == before.size and every i, ant in before {
    ants[i].place == ant.place_at(now)
      and if ant.is_still_busy(now) {
        ants[i].task == ant.task
      } else {
        ants[i].has_no_old_task(now)
      }
  }
}

// How many of a plant's leaves the gardeners finish at this hour.
pub spec fn leaves_fed(plant: Plant, ants: [Ant], now: Int) -> Int {
  ants.count(ant => ant.finishes(now) == some(:tend(plant)))
}

// The worth of all the leaves that the gardeners finish at this hour.
pub spec fn harvest(ants: [Ant], now: Int) -> Int {
  ants.sum(ant => if ant.finishes(now) is some(:tend(plant)) { plant.worth } else { 0 })
}

// Whether the garden has lost just what it should to mold in this hour, with this much waste. Mold
// eats only what's in hand, so it never adds to the blight to come.
pub spec fn is_right_mold(garden: Garden, before: Garden, waste: Int, now: Int) -> Bool {
  loss = garden.lost_to_mold - before.lost_to_mold
  due = if now % 24 == 0 and waste > 12 { waste - 12 } else { 0 }
  0 <= loss <= due
    and (loss == due or garden.fungus == 0)
    and (loss == 0 or garden.blight_to_come == 0)
}

// No ant has been lost, and none has had the hour that it hatches changed.
pub spec fn keeps_roster(ants: [Ant], before: [Ant]) -> Bool {
  ants.size >= before.size and every i, ant in before {
    ants[i].caste == ant.caste and ants[i].ordered_at == ant.ordered_at
  }
}

pub spec fn is_same_roster(ants: [Ant], before: [Ant]) -> Bool {
  ants.size == before.size and keeps_roster(ants, before)
}

// A trail may be opened or rejected, but never goes back.
pub spec fn keeps_trails(line: Line, before: Line) -> Bool {
  every plant: Plant {
    line.trail(plant) is :rejected
      or line.trail(plant) == before.trail(plant)
      or before.trail(plant) == :unexplored
  }
}

pub spec fn is_shirking(ant: Ant, line: Line, now: Int) -> Bool {
  ant.is_idle(now) and not is_right_choice(none, ant.caste, line.backlogs())
}

pub spec fn only_the_idle_set_out(ants: [Ant], before: [Ant], floods: Floods, now: Int) -> Bool {
  ants.size == before.size and every i, ant in before {
    ants[i].place == ant.place
      and if ant.task is none {
        if ants[i].task is some(task) { task.started_at == now and task.floods == floods }
      } else {
        ants[i].task == ant.task
      }
  }
}

// Each new task is within reach. No job that its ant fits is left with a longer backlog than the
// chosen job had before any of them chose.
pub spec fn choose_well(ants: [Ant], before: [Ant], line: Line, line_before: Line) -> Bool {
  ants.size == before.size
    and (every job: Job { line.backlogs().of(job) <= line_before.backlogs().of(job) })
    and every i, ant in before {
      if ant.task is none and ants[i].task is some(task) {
        line.leads_to(task.chore) and every other: Job {
          not ant.caste.can_do(other)
            or line.backlogs().of(other) <= line_before.backlogs().of(task.chore.job())
        }
      }
    }
}

// A job's backlog as it stood before any ant chose at this hour.
pub spec fn on_offer(job: Job, ants: [Ant], line: Line, now: Int) -> Int {
  line.backlogs().of(job) + ants.count(ant => ant.starts(now) is some(chore) and chore.job() == job)
}

// Whatever load an ant has taken is one that was waiting, and it waits no more.
pub spec fn take_from_the_line(
  ants: [Ant],
  before: [Ant],
  line: Line,
  line_before: Line,
  now: Int,
) -> Bool {
  (every job: Job {
    on_offer(job, ants, line, now) == on_offer(job, before, line_before, now)
  })
    and every chore: Chore {
      loads_at(chore, ants, line) == loads_at(chore, before, line_before)
    }
}

// Each cutter that has set out for a plant with no open trail has taken a leaf that a sample
// wanted.
pub spec fn take_from_the_samples(
  ants: [Ant],
  before: [Ant],
  line: Line,
  line_before: Line,
) -> Bool {
  every plant: Plant {
    cutters =
      ants.count(ant => ant.holds(:cut(plant))) - before.count(ant => ant.holds(:cut(plant)))
    taken = line_before.patch(plant).wanted - line.patch(plant).wanted
    if line.trail(plant) != :open {
      cutters == if line.is_sampling(plant) { taken } else { 0 }
    }
  }
}
