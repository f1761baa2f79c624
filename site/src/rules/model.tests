// A slow, plain model of the whole game, which the colony has to agree with hour by hour. It shares
// the game's types, but none of its functions or numbers, so keep it that way.
import ./castes { Caste, Job }
import ./colony { Colony }
import ./forest { Forest, Seed }
import ./games { at }
import ./line { Chore, Trail }
import ./plants { Plant, Side }
import ./season { Move, Season, Turn }
import ./steward
import ./trails { Place }

// A caste's own job comes first.
data Terms { cost: Int, brood_days: Int, life_days: Int, jobs: List<Job> }

table terms_of(caste: Caste) -> Terms {
  :cutter   => Terms { cost: 28, brood_days: 21, life_days: 63, jobs: [:cut, :carry] }
  :carrier  => Terms { cost: 11, brood_days: 18, life_days: 56, jobs: [:carry, :haul] }
  :gardener => Terms { cost: 5, brood_days: 14, life_days: 42, jobs: [:tend] }
  :hauler   => Terms { cost: 8, brood_days: 14, life_days: 49, jobs: [:haul, :tend] }
  :queen    => Terms { cost: 200, brood_days: 28, life_days: 3650, jobs: [] }
}

data Crop { side: Side, paces: Int, every: Int, most: Int, cutting: Int, worth: Int }

table crop_of(plant: Plant) -> Crop {
  :cecropia => Crop { side: :west, paces: 520, every: 5, most: 14, cutting: 18, worth: 10 }
  :guava    => Crop { side: :west, paces: 370, every: 6, most: 12, cutting: 30, worth: 9 }
  :hibiscus => Crop { side: :west, paces: 220, every: 14, most: 7, cutting: 24, worth: 8 }
  :cassava  => Crop { side: :east, paces: 220, every: 14, most: 7, cutting: 24, worth: 8 }
  :lemon    => Crop { side: :east, paces: 370, every: 6, most: 12, cutting: 22, worth: 8 }
  :fig      => Crop { side: :east, paces: 520, every: 5, most: 14, cutting: 40, worth: 12 }
}

// `age` is in hours since the ant hatched, so brood's is negative.
data Worker { caste: Caste, age: Int, place: Place, load: Chore? = none, hours_left: Int = 0 }

// `waiting` has one entry for each load that no ant has, and `eaten` has each leaf that has gone
// into the garden, with its hour. `samples` has the sampled plants that haven't been opened.
data Model {
  forest: Forest,
  now: Int = 0,
  workers: List<Worker> = [],
  waiting: List<Chore> = [],
  eaten: List<(Plant, Int)> = [],
  tried: List<Plant> = [:hibiscus, :cassava],
  samples: List<Plant> = [],
  given_up: List<Plant> = [],
  rejected: List<Plant> = [],
  harm: [Int; 6] = [0; 6],
  fungus: Int = 120,
  blight_to_come: Int = 0,
  most_to_come: Int = 0,
  mold: Int = 0,
  wilted: Int = 0,
}

fn Model.new(forest: Forest) -> Model {
  var model = Model { forest }
  for (caste, count, place) in [
    (Caste.cutter, 2, Place.store),
    (Caste.carrier, 5, Place.store),
    (Caste.gardener, 6, Place.garden),
    (Caste.hauler, 3, Place.dump),
  ] {
    for i in 0..count { model.workers.push(Worker { caste, age: 72 * i, place }) }
  }

  for plant in Plant.all {
    for _ in 0..crop_of(plant).most { model.waiting.push(:cut(plant)) }
  }

  model
}

fn Model.trail(self, plant: Plant) -> Trail {
  if @rejected.has(plant) { :rejected } else if @tried.has(plant) { :open } else { :unexplored }
}

fn Model.pile(self, chore: Chore) -> Int { @waiting.count(other => other == chore) }

fn Model.has_verdict(self, plant: Plant) -> Bool {
  @eaten.any(((leaf, hour)) => leaf == plant and hour + 144 <= @now)
}

// A plant's leaves that have gone into the garden, or are on their way.
fn Model.fetched(self, plant: Plant) -> Int {
  loads = [Chore.cut(plant), :carry(plant), :tend(plant)]
  @eaten.count(meal => meal.0 == plant)
    + @workers.count(worker => worker.load is some(load) and loads.has(load))
    + @pile(:carry(plant))
    + @pile(:tend(plant))
}

// The loads that are in a backlog, with the samples' first.
fn Model.in_reach(self) -> List<Chore> {
  var loads = List<Chore>()
  for plant in @samples {
    if @rejected.has(plant) { continue }
    for _ in @fetched(plant)..3 { loads.push(:cut(plant)) }
    for _ in 0..@pile(:carry(plant)) { loads.push(:carry(plant)) }
  }

  loads + @waiting.filter(load => route_of(load).from is not :plant(_) or @is_open(load))
}

fn Model.make(edit self, move: Move) -> Bool {
  match move {
    :order(caste) => {
      Terms { cost, brood_days, .. } = terms_of(caste)
      if cost > @fungus or @now + 24 * brood_days > 24 * 140 { return false }
      @fungus -= cost
      @workers.push(Worker { caste, age: -24 * brood_days, place: :nursery })
    }
    :open_trail(plant) => {
      if @trail(plant) != :unexplored { return false }
      @tried.push(plant)
      @samples.retain(other => other != plant)
    }
    :sample(plant) => {
      if @tried.has(plant) or @samples.has(plant) { return false }
      if not @samples.all(other => @has_verdict(other)) { return false }
      known = [Plant.cecropia, :guava, :lemon, :fig].filter(other => @has_verdict(other))
      bitter = known.count(other => @harm[Int(other)] > 0)
      if bitter == 2 or known.size - bitter == 2 { return false }
      @samples.push(plant)
    }
    :give_up(plant) => {
      if @harm[Int(plant)] == 0 or @rejected.has(plant) { return false }
      @given_up.push(plant)
      @rejected.push(plant)
    }
  }

  true
}

fn Model.pass_hour(edit self) {
  @now += 1
  for i in 0..@workers.size { @work(i) }
  for plant in Plant.all {
    crop = crop_of(plant)
    if @now % crop.every == 0 and @pile(:cut(plant)) < crop.most { @waiting.push(:cut(plant)) }
  }

  for (plant, hour) in copy @eaten {
    if hour + 144 == @now and @forest.bitter.has(plant) {
      @harm[Int(plant)] += crop_of(plant).worth * 3 / 2
      @blight_to_come += crop_of(plant).worth * 3 / 2
    }
  }

  @blight_to_come -= @kill(@blight_to_come)
  @most_to_come = max(@most_to_come, @blight_to_come)
  if @now % 24 == 0 { @pass_midnight() }
  @rejected = Plant.all.filter(plant => @harm[Int(plant)] >= 40 or @given_up.has(plant))
  for caste in [Caste.gardener, :hauler, :carrier, :cutter] {
    for i in 0..@workers.size {
      worker = @workers[i]
      if worker.caste == caste and worker.load is none and worker.is_adult() { @choose(i) }
    }
  }
}

fn Worker.is_adult(self) -> Bool { 0 <= @age < 24 * terms_of(@caste).life_days }

fn Model.kill(edit self, fungus: Int) -> Int {
  killed = min(fungus, @fungus)
  @fungus -= killed
  killed
}

fn Model.work(edit self, i: Int) {
  edit worker = @workers[i]
  worker.age += 1
  load = worker.load else return
  worker.hours_left -= 1
  if worker.hours_left > 0 and worker.is_adult() { return }
  worker.load = none
  if worker.hours_left > 0 {
    @waiting.insert(0, load)
    return
  }

  worker.place = route_of(load).to
  match load {
    :cut(plant) => @waiting.push(:carry(plant))
    :carry(plant) => @waiting.push(:tend(plant))
    :tend(plant) => {
      @fungus += crop_of(plant).worth
      @eaten.push((plant, @now))
      @waiting.push(:haul)
    }
    :haul => {}
  }
}

fn Model.take_first(edit self, is_wanted: fn(Chore) -> Bool) -> Chore {
  @waiting.remove(@waiting.find_where(is_wanted) else panic("there's no such load"))
}

fn Model.pass_midnight(edit self) {
  for plant in Plant.all {
    pile = @pile(:carry(plant))
    for _ in 0..(if @trail(plant) == :rejected { min(pile, 1) } else { pile / 12 }) {
      _ = @take_first(load => load == :carry(plant))
      @wilted += 1
    }
  }

  for _ in 0..@waiting.count(load => load is :tend(_)) / 12 {
    _ = @take_first(load => load is :tend(_))
    @waiting.push(:haul)
    @wilted += 1
  }

  @mold += @kill(max(@pile(:haul) - 12, 0))
}

fn Model.choose(edit self, i: Int) {
  Worker { caste, place, .. } = @workers[i]
  jobs = terms_of(caste).jobs
  in_reach = @in_reach()
  backlogs = jobs.map(job => in_reach.filter(load => route_of(load).job == job))
  backlog = backlogs.first_where(one => backlogs.all(other => other.size <= one.size)) else return
  first = backlog.first() else return
  chosen = match first {
    :cut(plant) | :carry(plant) if @samples.has(plant) => first
    :cut(_) if place is :plant(plant) and backlog.has(:cut(plant)) => Chore.cut(plant)
    :cut(_) => @biggest_pile(backlog, Plant.all.map(plant => Chore.cut(plant)))
    :carry(_) => @biggest_pile(backlog, Plant.all.map(plant => Chore.carry(plant)))
    else => first
  }

  Route { job, from, to, work } = route_of(chosen)
  hours = @walk(place, from) + @walk(from, to) + work
  @workers[i].load = @take_first(load => load == chosen)
  @workers[i].hours_left = if job == jobs[0] { hours } else { 2 * hours }
}

fn Model.is_open(self, load: Chore) -> Bool {
  load is :cut(plant) | :carry(plant) and @trail(plant) == :open
}

// In a tie, it's the one that's furthest west.
fn Model.biggest_pile(self, backlog: [Chore], piles: [Chore]) -> Chore {
  sizes = piles.map(pile => backlog.count(load => load == pile))
  piles[sizes.find_where(size => sizes.all(other => other <= size)) else panic("there are piles")]
}

data Route { job: Job, from: Place, to: Place, work: Int }

fn route_of(load: Chore) -> Route {
  match load {
    :cut(plant) => Route {
      job: :cut,
      from: :plant(plant),
      to: :plant(plant),
      work: crop_of(plant).cutting,
    }
    :carry(plant) => Route { job: :carry, from: :plant(plant), to: :store, work: 2 }
    :tend(_) => Route { job: :tend, from: :store, to: :garden, work: 44 }
    :haul => Route { job: :haul, from: :garden, to: :dump, work: 2 }
  }
}

// The stretches between the entrance and a place, each with its name and its paces.
fn Model.way_to(self, place: Place) -> List<(Text, Int)> {
  match place {
    :store => [("shaft", 140)]
    :garden => [("shaft", 140), ("tunnel", 210)]
    :dump => [("shaft", 140), ("tunnel", 210), ("to the dump", 270)]
    :nursery => [("shaft", 140), ("tunnel", 210), ("to the nursery", 250)]
    :plant(plant) => {
      Crop { side, paces, .. } = crop_of(plant)
      is_wet =
        @forest.puddles.any(it => it.side == side and it.from_day <= @now / 24 < it.until_day)
      var way: List<(Text, Int)> = [("{side.name} 220", if is_wet { 400 } else { 220 })]
      for mark in 370..=paces by 150 { way.push(("{side.name} {mark}", 150)) }
      way
    }
  }
}

// A walk covers the stretches that lead to just one of its ends.
fn Model.walk(self, from: Place, to: Place) -> Int {
  (out, back) = (@way_to(from), @way_to(to))
  (out + back).filter(leg => out.has(leg) != back.has(leg)).sum(leg => leg.1).ceil_div(15)
}

fn compare(colony: Colony, model: Model) {
  expect colony.ants.size == model.workers.size
  for i, ant in colony.ants {
    worker = model.workers[i]
    expect (ant.caste, ant.place, ant.task?.chore) == (worker.caste, worker.place, worker.load)
    expect (ant.stage(colony.now) == :adult) == worker.is_adult()
  }

  for plant in Plant.all {
    expect colony.line.patch(plant).ripe == model.pile(:cut(plant))
    expect colony.line.patch(plant).cut == model.pile(:carry(plant))
    expect colony.line.trail(plant) == model.trail(plant)
    expect colony.garden.lost_to(plant) == model.harm[Int(plant)]
    if not model.tried.has(plant) {
      expect colony.garden.leaves_from(plant) == model.eaten.count(meal => meal.0 == plant)
      expect model.fetched(plant) <= if model.samples.has(plant) { 3 } else { 0 }
    }
  }

  (backlogs, in_reach) = (colony.line.backlogs(), model.in_reach())
  for job in Job.all {
    expect backlogs.of(job) == in_reach.count(load => route_of(load).job == job)
  }

  expect colony.line.store.map(leaf => Chore.tend(leaf))
    == model.waiting.filter(load => load is :tend(_))
  expect (colony.line.waste, colony.line.wilted) == (model.pile(:haul), model.wilted)
  expect (colony.garden.fungus, colony.garden.lost_to_mold) == (model.fungus, model.mold)
  expect colony.garden.blight_to_come == model.blight_to_come
}

// Plays a whole season in both, with the turns in order of their hours.
fn play_both(seed: Seed, turns: [Turn]) -> Model {
  var season = Season(seed), model = Model(season.colony.forest)
  for hour in 0..24 * 140 {
    for turn in turns {
      if turn.hour != hour { continue }
      is_made = season.make(turn.move)
      expect is_made == model.make(turn.move)
      if is_made and turn.move is :give_up(_) { compare(season.colony, model) }
    }

    season.pass_until(hour + 1)
    model.pass_hour()
    compare(season.colony, model)
  }

  model
}

test "the steward's busy season agrees with the model" {
  // It samples both bitter plants in forest 1, and neither in forest 2. It never opens one, so the
  // lemon is rejected only if a player does.
  (seed, is_rash, rejections) = each((1, true, 2), (1, false, 1), (2, false, 0))
  var turns = steward.play(seed, 24 * 140).save().turns
  if is_rash {
    turns.push(Turn { hour: 24 * 70, move: :open_trail(:lemon) })
  }

  model = play_both(seed, turns)
  expect model.workers.size > 200 and model.rejected.size == rejections
}

test "lopsided colonies agree with the model, through wilting, mold and a bare garden" {
  trails = Plant.all.map(plant => Turn { hour: 0, move: :open_trail(plant) })
  models = Job.all.map(job => {
    mix = [job.specialist, :cutter, job.specialist, :carrier, job.specialist]
    orders = List.filled_by(400, i => Turn { hour: 7 * i, move: :order(mix[i % mix.size]) })
    play_both(1, trails + orders)
  })

  expect models.any(model => model.wilted > 0) and models.any(model => model.mold > 0)

  expect models.any(model => model.most_to_come > 0)
}

test "any season agrees with the model" (seed: Seed, steps: List<(u8, Move)>) {
  var turns = List<Turn>(), hour = 0
  for (wait, move) in steps {
    hour = min(hour + Int(wait), 24 * 140)
    turns.push(Turn { hour, move })
  }

  _ = play_both(seed, turns)
}

test "a player who spends every hour agrees with the model, in any forest" (
  seed: Seed,
  caste: Caste,
) {
  trails = Plant.all.map(plant => Turn { hour: 0, move: :open_trail(plant) })
  _ = play_both(seed, trails + List.filled_by(1000, hour => Turn { hour, move: :order(caste) }))
}

// It asks for a sample in every hour, so each is taken as soon as it can be. Its orders make piles
// that wilt, and its cutters die on the way.
test "a player who keeps sampling agrees with the model" (
  seed: Seed,
  caste: Caste,
  start: u8,
  opened: Plant,
  delay: u8,
) {
  var turns = List<Turn>()
  for hour in 0..2400 {
    if hour % 100 == 0 { turns.push(Turn { hour, move: :order(caste) }) }
    if hour == 6 * Int(start) + 3 * Int(delay) {
      turns.push(Turn { hour, move: :open_trail(opened) })
    }

    if hour >= 6 * Int(start) {
      turns.push(Turn { hour, move: :sample(Plant.all[(hour + seed) % 6]) })
    }
  }

  _ = play_both(seed, turns)
}

// It tries each strange plant in turn, by trail or by sample, and keeps trying to give up on them
// all.
fn quitters_turns(caste: Caste, opened: [Plant], patience: Int) -> List<Turn> {
  var turns = List<Turn>()
  for hour in 0..1800 by patience {
    for plant in Plant.all { turns.push(Turn { hour, move: :give_up(plant) }) }
  }

  for i, plant in [Plant.lemon, :cecropia, :guava, :fig] {
    move: Move = if opened.has(plant) { :open_trail(plant) } else { :sample(plant) }
    turns.push(Turn { hour: 400 * i, move })
    turns.push(Turn { hour: 400 * i, move: :order(caste) })
  }

  turns + Plant.all.map(plant => Turn { hour: 1800, move: :open_trail(plant) })
}

test "a player who gives up on a sample and on a trail agrees with the model" {
  model = play_both(1, quitters_turns(:gardener, [each(Plant.lemon, Plant.cecropia)], 1))
  expect model.given_up == [:lemon, :cecropia]
}

test "a player who keeps giving up agrees with the model, in any forest" (
  seed: Seed,
  caste: Caste,
  opened: List<Plant>,
  patience: u8,
) {
  _ = play_both(seed, quitters_turns(caste, opened, 1 + Int(patience) % 24))
}

// This was a generated case.
test "a plant that's rejected on the stroke of midnight wilts that night like any other" {
  turns = [
    at(2, :order(:gardener)), at(3, :order(:cutter)), at(8, :open_trail(:fig)),
    at(12, :order(:cutter)), at(12, :order(:hauler)), at(32, :order(:gardener)),
    at(33, :order(:cutter)), at(33, :open_trail(:guava)), at(33, :open_trail(:cecropia)),
  ]
  model = play_both(1, turns)
  expect model.rejected == [:cecropia]
}
