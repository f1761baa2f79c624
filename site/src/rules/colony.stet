// The whole colony, with the rules that it always keeps, and the four moves that a player can make.
part hour, standing

import ./ant { Ant }
import ./calendar { Hour, days, flight_hour }
import ./castes { Caste }
import ./forest { Forest }
import ./garden { Garden }
import ./line { Chore, Line }
import ./loads { loads_at, only_samples_are_fetched }
import ./plants { Plant }
import ./terms { keeps_roster, keeps_trails, only_adults_work, trips_meet_the_weather }
import ./trails { Place }

const starting_fungus = 120

// It takes this many queens for a flight to succeed.
pub const queens_needed = 8

// Foragers reject a plant by themselves once it has cost the garden this much fungus.
pub const rejection_loss = 40

// This is the last hour at which a queen can be ordered and still hatch for the flight.
pub const last_call_hour = flight_hour - days(Caste.queen.brood_days)

pub type Refusal = too_poor | too_late

// `ants` has every ant that there has ever been, whether it's brood, adult or dead.
pub type Colony {
  pub readonly forest: Forest,
  pub readonly garden: Garden,
  pub readonly line: Line,
  pub readonly ants: List<Ant> = [],
  pub readonly now: Hour = 0,
}
  // The garden has paid for each ant exactly once, and has paid for nothing else.
  claim @garden.wages == @ants.sum(ant => ant.caste.cost)
  claim only_adults_work(@ants, @now)
  // No task is overdue, or has yet to start.
  claim every ant in @ants {
    if ant.task is some(task) { task.started_at <= @now < task.done_at }
  }
  // Each trip is timed by the puddles that lay on the trails when the ant set out.
  claim trips_meet_the_weather(@ants, @forest)
  // Nobody pays for an ant that can't hatch in time.
  claim every ant in @ants { ant.hatches_at() <= flight_hour }
  // Foragers reject a plant only after the garden has suffered from it.
  claim every plant: Plant {
    if @line.trail(plant) == :rejected { @garden.harm_from(plant) > 0 }
  }
  // No trail stays open once its plant has cost 40 fungus, and only giving up closes one sooner.
  claim every plant: Plant {
    if @garden.harm_from(plant) >= 40 { @line.trail(plant) == :rejected }
  }
  claim every method except [give_up] {
    every plant: Plant {
      (@line.trail(plant) == :rejected)
        == (old @line.trail(plant) == :rejected or @garden.harm_from(plant) >= 40)
    }
  }
  // No leaf stays undigested for six days.
  claim @garden.was_fed_within(@now - 143, @now)
  // Only a bitter plant is ever blamed, so the colony never loses a wholesome one.
  claim @garden.blames_just(@forest.bitter)
  claim every plant: Plant {
    if @line.trail(plant) == :rejected { @forest.bitter.has(plant) }
  }
  // Until a plant's trail is opened, at most three of its leaves have gone in or are on their way,
  // and none unless it was sampled. A sample wants all the rest of its three.
  claim only_samples_are_fetched(@ants, @line, @garden)
  // Only a strange plant can be without a trail.
  claim every plant: Plant {
    if plant.is_familiar() { @line.trail(plant) != :unexplored }
  }
  // It takes a move to start a sample, and none is ever forgotten.
  claim every method except [sample] { @line.sampled == old @line.sampled }
  // Nothing changes the forest, cancels an order, or closes a trail but to reject it for good.
  claim every method {
    identical(@forest, old @forest)
      and keeps_roster(@ants, old @ants)
      and keeps_trails(@line, old @line)
  }
  // A player's move takes no time. It touches no load, no ant that was there, and no leaf in the
  // garden.
  claim every method except [pass_hour] {
    @now == old @now
      and @ants[..old @ants.size] == old @ants
      and @garden.has_only_paid(old @garden)
      and every chore: Chore {
        loads_at(chore, @ants, @line) == loads_at(chore, old @ants, old @line)
      }
  }
  // A new ant's delay starts in the hour that it's paid for, whichever move adds it.
  claim every method {
    every i in old @ants.size..@ants.size { @ants[i].ordered_at == @now }
  }

// The first workers were raised before the season began, and are in the accounts like any others.
pub fn Colony.found(take forest: Forest) -> Colony {
  claim identical(result.forest, forest) and result.now == 0 and result.garden.blights.is_empty()

  // No leaf has been cut or eaten yet, so pass_hour's claims tell the whole story of each.
  claim every chore: Chore {
    chore is :cut(_) or loads_at(chore, result.ants, result.line) == 0
  }

  claim every plant: Plant {
    every hour: Int { result.garden.digesting(plant, hour) == 0 }
  }

  ants = founders(:cutter, 2, :store)
    + founders(:carrier, 5, :store)
    + founders(:gardener, 6, :garden)
    + founders(:hauler, 3, :dump)
  cost = ants.sum(ant => ant.caste.cost)
  var garden = Garden(cost + starting_fungus)
  garden.pay(cost)
  Colony { forest, garden, line: Line(), ants }
}

// Their ages differ, so that they don't all die on one day.
fn founders(caste: Caste, count: u8, place: Place) -> List<Ant> {
  List.filled_by(count, i => Ant(caste, -days(caste.brood_days + 3 * i), place: place))
}

pub fn Colony.refusal(self, caste: Caste, count: Size = 1) -> Refusal? {
  claim (result is none)
    == (@garden.fungus >= count * caste.cost and @now <= 24 * (140 - caste.brood_days))

  if @now + days(caste.brood_days) > flight_hour { return :too_late }
  if @garden.fungus < caste.cost * count { return :too_poor }
  none
}

pub fn Colony.order(edit self, caste: Caste) {
  claim succeeds == (old @garden.fungus >= caste.cost and @now <= 24 * (140 - caste.brood_days))
  claim if fails {
    identical(self, old self)
  } else {
    @garden.fungus == old @garden.fungus - caste.cost and @ants == old @ants + [Ant(caste, @now)]
  }

  claim identical(@line, old @line)

  if @refusal(caste) is some(refusal) { fail refusal }
  @garden.pay(caste.cost)
  @ants.push(Ant(caste, @now))
}

// A trail can be opened once, and only a rejection closes it. The page offers none to a plant
// that's known to be bitter, but older saves have opened them.
pub fn Colony.open_trail(edit self, plant: Plant) -> Bool {
  claim result == (old @line.trail(plant) == :unexplored)
  claim if result { @line.trail(plant) == :open } else { identical(self, old self) }
  claim every other: Plant {
    other == plant or @line.trail(other) == old @line.trail(other)
  }

  claim identical(@ants, old @ants) and identical(@garden, old @garden)

  if @line.trail(plant) != :unexplored { return false }
  @line.set_trail(plant, :open)
  true
}

pub fn Colony.sample(edit self, plant: Plant) -> Bool {
  claim result
    == (old @standing_of(plant) == :untried
      and old @tag_of(plant).must_be is none
      and every other: Plant { old @standing_of(other) != :sampling })
  claim if result {
    @line.sampled == old @line.sampled + [plant]
  } else {
    identical(self, old self)
  }

  // A sample is free, and opens no trail.
  claim identical(@ants, old @ants) and identical(@garden, old @garden)
  claim every other: Plant { @line.trail(other) == old @line.trail(other) }

  if not @tag_of(plant).can_sample { return false }
  @line.start_sample(plant)
  true
}

pub fn Colony.give_up(edit self, plant: Plant) -> Bool {
  claim result == (old @garden.harm_from(plant) > 0 and old @line.trail(plant) != :rejected)
  claim if result { @line.trail(plant) == :rejected } else { identical(self, old self) }
  claim every other: Plant {
    other == plant or @line.trail(other) == old @line.trail(other)
  }

  // Its leaves leave the backlogs, a sample's too.
  claim if result { @line.to_cut(plant) == 0 and @line.to_carry(plant) == 0 }

  // Giving up moves no leaf, and changes neither the fungus nor the blight to come.
  claim identical(@ants, old @ants) and identical(@garden, old @garden)
  claim @line.store == old @line.store
    and every other: Plant { @line.patch(other) == old @line.patch(other) }

  if not @tag_of(plant).can_give_up { return false }
  @line.set_trail(plant, :rejected)
  true
}
