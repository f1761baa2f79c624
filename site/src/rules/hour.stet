// The passing of an hour: ants finish their tasks, the plants and the garden change, and idle ants
// choose again.
part of colony

import ./ant { Task, hours_on_foot }
import ./calendar { hours_per_day }
import ./castes { Job }
import ./forest { Floods, Puddle }
import ./garden { poison_is_six_days_old }
import ./loads {
  every_load_is_accounted_for, fetches_no_more_once_rejected, keeps_samples, pile_for,
  the_samples_add_up, the_store_adds_up,
}
import ./terms {
  choose_well, harvest, is_right_mold, is_same_roster, is_shirking, keep_to_their_tasks, leaves_fed,
  on_offer, only_the_idle_set_out, take_from_the_line, take_from_the_samples,
}
import ./trails { passes }

pub fn Colony.pass_hour(edit self) {
  require @now < flight_hour
  claim @now == old @now + 1
  claim @garden.wages == old @garden.wages and is_same_roster(@ants, old @ants)
  claim keep_to_their_tasks(@ants, old @ants, @now)
  claim every_load_is_accounted_for(self, old self)
  claim fetches_no_more_once_rejected(@ants, @line, @garden, old self)

  // A leaf goes into the garden in the hour that its gardener finishes, and is digested six days
  // later.
  claim every plant: Plant {
    @garden.digesting(plant, @now) == leaves_fed(plant, old @ants, @now)
      and every hour in @now - 143..@now {
        @garden.digesting(plant, hour) == old @garden.digesting(plant, hour)
      }
  }

  // The only harm comes from the bitter leaves that went in exactly six days ago, and each of them
  // costs half as much again as it grew, however little fungus there is.
  claim every plant: Plant {
    harm = @garden.harm_from(plant) - old @garden.harm_from(plant)
    leaves = if @forest.bitter.has(plant) { (old @garden).digesting(plant, @now - 144) } else { 0 }
    harm == leaves * (plant.worth * 3 / 2)
  }

  // A plant proves wholesome just when a wholesome leaf of it has been in for six days.
  claim every plant: Plant {
    @garden.found_wholesome.has(plant) == (old @garden).is_cleared_by(plant, @now)
  }

  claim every plant: Plant {
    @garden.leaves_from(plant)
      == old @garden.leaves_from(plant) + leaves_fed(plant, old @ants, @now)
  }

  // The garden grows only by the worth of the leaves that gardeners have just finished.
  claim @garden.grown == old @garden.grown + harvest(old @ants, @now)

  // Mold comes only at midnight, and eats one fungus for each load of waste beyond 12, unless the
  // fungus runs out. It never gives any back.
  claim is_right_mold(@garden, old @garden, on_offer(:haul, @ants, @line, @now), @now)

  // No forager sets out for a plant whose trail isn't open, except for a sample. None sets out for
  // one that has been rejected, even this very hour.
  claim every ant in @ants {
    if ant.starts(@now) is some(chore) { @line.leads_to(chore) }
  }

  // No ant passes over a job that it fits for one whose backlog was shorter all along.
  claim every ant in @ants {
    if ant.starts(@now) is some(chore) {
      every other: Job {
        not ant.caste.can_do(other)
          or @line.backlogs().of(other) <= on_offer(chore.job(), @ants, @line, @now)
      }
    }
  }

  // No ant is left idle beside work that it could do, even one that hatched this very hour.
  claim every ant in @ants { not is_shirking(ant, @line, @now) }

  // A plant is rejected as soon as it has cost 40 fungus, and no trail changes for any other
  // reason.
  claim every plant: Plant {
    @line.trail(plant)
      == if @garden.harm_from(plant) >= 40 { :rejected } else { old @line.trail(plant) }
  }

  proof poison_is_six_days_old(@garden, @forest.bitter, @now + 1)
  @now += 1
  finish_tasks(edit @ants, edit @line, edit @garden, @forest, @now)
  spec (rested, piled, fed) = (@ants, @line, @garden)
  @line.ripen(@now)
  @garden.digest(@now)

  // The poison's harm is settled here, and the mold's below, since the prover can't do both at
  // once.
  spec digested = @garden
  prove every plant: Plant {
    @garden.harm_from(plant) == old @garden.harm_from(plant) + (old @garden).poison_due(plant, @now)
  }

  prove @garden.lost_to_mold == old @garden.lost_to_mold
  if @now % hours_per_day == 0 {
    @line.wilt()
    @garden.suffer_mold(@line.waste)
  }

  prove @garden.blights == digested.blights
  prove every plant: Plant { @garden.harm_from(plant) == digested.harm_from(plant) }
  prove is_right_mold(@garden, old @garden, @line.waste, @now)
  reject_harmful_plants(edit @line, @garden)
  spec settled = @line
  start_tasks(edit @ants, edit @line, @forest.floods(@now), @now)
  proof the_samples_add_up(@ants, @line, @garden, old self, rested, piled, fed, settled)
  proof the_store_adds_up(self, old self, piled.store, settled.store)
}

fn finish_tasks(edit ants: [Ant], edit line: Line, edit garden: Garden, forest: Forest, now: Hour) {
  proved require garden.was_fed_within(now - 144, now - 1)

  // Each ant that has finished or died is free of its task, and has set its load down.
  claim is_same_roster(ants, old ants)
  claim if only_adults_work(old ants, now - 1) { only_adults_work(ants, now) }
  claim every i, ant in old ants {
    ants[i].place == ant.place_at(now)
      and ants[i].task == if ant.is_still_busy(now) { ant.task } else { none }
  }

  claim every chore: Chore {
    line.waiting(chore) == pile_for(chore, old ants, old line, now)
  }

  claim every chore: Chore {
    ants.count(ant => ant.holds(chore))
      == (old ants).count(ant => ant.holds(chore) and ant.is_still_busy(now))
  }

  claim keeps_samples(ants, line, garden, old ants, old line, old garden)

  // The garden gets the gardeners' leaves, as of this hour, and nothing else.
  claim every plant: Plant {
    garden.leaves_from(plant) == old garden.leaves_from(plant) + leaves_fed(plant, old ants, now)
  }

  claim every plant: Plant {
    garden.is_cleared_by(plant, now) == (old garden).is_cleared_by(plant, now)
  }

  claim garden.grown == old garden.grown + harvest(old ants, now)
  claim garden.was_fed_within(now - 144, now)
  claim if (old garden).blames_just(forest.bitter) { garden.blames_just(forest.bitter) }
  claim every plant: Plant {
    garden.digesting(plant, now) == leaves_fed(plant, old ants, now)
  }

  claim every plant: Plant {
    every hour in now - 144..now {
      garden.digesting(plant, hour) == (old garden).digesting(plant, hour)
    }
  }

  claim every plant: Plant {
    garden.poison_due(plant, now) == (old garden).poison_due(plant, now)
  }

  for at, edit ant in ants {
    invariant every chore: Chore {
      ants[..at].count(other => other.holds(chore))
        == (old ants)[..at].count(other => other.holds(chore) and other.is_still_busy(now))
    }

    invariant keeps_samples(ants, line, garden, old ants, old line, old garden)

    if ant.work(edit line, now) is some(:tend(plant)) {
      garden.feed(plant, forest.bitter.has(plant), now)
    }
  }
}

// Foragers go by the garden's losses alone. They can't tell which plants are bitter.
fn reject_harmful_plants(edit line: Line, garden: Garden) {
  claim every chore: Chore { line.waiting(chore) == old line.waiting(chore) }
  claim every plant: Plant {
    line.trail(plant)
      == if garden.harm_from(plant) >= 40 { :rejected } else { old line.trail(plant) }
  }

  for plant in Plant.all {
    if garden.lost_to(plant) >= rejection_loss { line.set_trail(plant, :rejected) }
  }
}

// The ants choose one at a time, and each sees what the others have left. The smallest go first, so
// that a larger ant never fills in at a job while one that's made for it stands idle.
fn start_tasks(edit ants: [Ant], edit line: Line, floods: Floods, now: Hour) {
  proved require every ant in ants { ant.starts(now) is none }
  claim on_offer(:haul, ants, line, now) == old line.waste
  claim is_same_roster(ants, old ants)
  claim every ant in ants { not is_shirking(ant, line, now) }
  claim only_the_idle_set_out(ants, old ants, floods, now)
  claim choose_well(ants, old ants, line, old line)
  claim take_from_the_line(ants, old ants, line, old line, now)
  claim take_from_the_samples(ants, old ants, line, old line)
  claim if only_adults_work(old ants, now) { only_adults_work(ants, now) }

  for caste in [Caste.gardener, :hauler, :carrier, :cutter] {
    offer_work(edit ants, edit line, caste, floods, now)
  }
}

// Only ants that are no larger than `largest` get to choose.
fn offer_work(edit ants: [Ant], edit line: Line, largest: Caste, floods: Floods, now: Hour) {
  claim is_same_roster(ants, old ants)
  claim every ant in ants {
    if ant.caste.head <= largest.head { not is_shirking(ant, line, now) }
  }

  claim only_the_idle_set_out(ants, old ants, floods, now)
  claim choose_well(ants, old ants, line, old line)
  claim take_from_the_line(ants, old ants, line, old line, now)
  claim take_from_the_samples(ants, old ants, line, old line)
  claim if only_adults_work(old ants, now) { only_adults_work(ants, now) }

  for edit ant in ants {
    if ant.caste.head <= largest.head { ant.look_for_work(edit line, floods, now) }
  }
}

// In any colony, an ant that sets out past a puddle takes at least 12 hours more over that walk
// than it would in dry weather.
pub proof fn puddles_slow_the_ants(colony: Colony, ant: Ant, task: Task, puddle: Puddle) {
  require colony.ants.has(ant) and ant.task == some(task) and colony.forest.puddles.has(puddle)
  require 24 * puddle.from_day <= task.started_at < 24 * puddle.until_day

  spec (source, destination) = (task.chore.source(), task.chore.destination())
  claim if passes(puddle.side, ant.place, source) {
    task.reaches_load_at - task.started_at >= hours_on_foot(ant.place, source, Floods {}) + 12
  }

  claim if passes(puddle.side, source, destination) {
    task.arrives_at - task.sets_off_at >= hours_on_foot(source, destination, Floods {}) + 12
  }
}
