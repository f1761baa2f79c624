// The production line: the loads that wait at each stage, from leaves on the plants to waste.
import ./calendar { Hour }
import ./castes { Backlogs, Job }
import ./plants { Plant }
import ./trails { Place }

// Each day, one in this many of the cut leaves in a pile wilts.
pub const wilt_ratio = 12

pub const sample_size = 3

pub type Trail = unexplored | open | rejected

// One plant, with the leaves that are ripe on it and those that lie cut beneath it. While it's
// being sampled, `wanted` is how many more leaves the cutters have to set out for.
pub data Patch { ripe: Size = 0, cut: Size = 0, wanted: Size = 0 }

// One load's passage through one job.
pub type Chore = cut(Plant) | carry(Plant) | tend(Plant) | haul

pub fn Chore.job(self) -> Job {
  match self {
    :cut(_) => :cut
    :carry(_) => :carry
    :tend(_) => :tend
    :haul => :haul
  }
}

pub fn Chore.source(self) -> Place {
  match self {
    :cut(plant) | :carry(plant) => :plant(plant)
    :tend(_) => :store
    :haul => :garden
  }
}

pub fn Chore.destination(self) -> Place {
  match self {
    :cut(plant) => :plant(plant)
    :carry(_) => :store
    :tend(_) => :garden
    :haul => :dump
  }
}

// What a load waits for once this chore is done. Hauled waste stays in the dump.
pub spec fn Chore.next(self) -> Chore? {
  match self {
    :cut(plant) => some(:carry(plant))
    :carry(plant) => some(:tend(plant))
    :tend(_) => some(:haul)
    :haul => none
  }
}

// The trails and patches are in the order of Plant's cases. The store has its oldest leaf first.
// `sampled` has every plant that has ever been sampled, the earliest first.
pub type Line {
  trails: [Trail; 6],
  patches: [Patch; 6],
  pub readonly sampled: List<Plant> = [],
  pub readonly store: List<Plant> = [],
  pub readonly waste: Size = 0,
  pub readonly wilted: Size = 0,
}

pub fn Line.new() -> Line {
  var line = Line { trails: [Trail.unexplored; 6], patches: [Patch {}; 6] }
  for plant in Plant.all {
    line.patches[Int(plant)].ripe = plant.most_ripe
    if plant.is_familiar() { line.set_trail(plant, :open) }
  }

  line
}

pub fn Line.trail(self, plant: Plant) -> Trail { @trails[Int(plant)] }

pub fn Line.patch(self, plant: Plant) -> Patch { @patches[Int(plant)] }

// The loads that lie ready for a chore, whether or not their plant's trail is open.
pub spec fn Line.waiting(self, chore: Chore) -> Int {
  match chore {
    :cut(plant) => @patch(plant).ripe
    :carry(plant) => @patch(plant).cut
    :tend(plant) => @store.count(leaf => leaf == plant)
    :haul => @waste
  }
}

pub fn Line.set_trail(edit self, plant: Plant, trail: Trail) { @trails[Int(plant)] = trail }

pub fn Line.start_sample(edit self, plant: Plant) {
  @sampled.push(plant)
  @patches[Int(plant)].wanted = sample_size
}

// Whether this plant's leaves are a sample's. That outlasts the verdict, and ends when the trail is
// opened or the plant is rejected.
pub fn Line.is_sampling(self, plant: Plant) -> Bool {
  @trail(plant) == :unexplored and @sampled.has(plant)
}

// A sample makes up for each leaf that it loses.
fn Line.want_again(edit self, plant: Plant, lost: Size) {
  if @is_sampling(plant) { @patches[Int(plant)].wanted += lost }
}

// Foragers see only the leaves at the end of an open trail, and those of a sample.
pub fn Line.to_cut(self, plant: Plant) -> Size {
  Patch { ripe, wanted, .. } = @patch(plant)
  if @trail(plant) == :open { ripe } else if @is_sampling(plant) { min(wanted, ripe) } else { 0 }
}

pub fn Line.to_carry(self, plant: Plant) -> Size {
  if @trail(plant) == :open or @is_sampling(plant) { @patch(plant).cut } else { 0 }
}

// Whether an ant may set out for this chore.
pub spec fn Line.leads_to(self, chore: Chore) -> Bool {
  if chore is :cut(plant) | :carry(plant) { @trail(plant) == :open or @is_sampling(plant) }
}

spec fn Line.within_reach(self, chore: Chore) -> Int {
  if chore is :cut(plant) and @is_sampling(plant) {
    return min(@patch(plant).wanted, @waiting(chore))
  }

  if @leads_to(chore) { @waiting(chore) } else { 0 }
}

pub fn Line.backlogs(self) -> Backlogs {
  claim result.cut == Plant.all.sum(plant => @within_reach(:cut(plant)))
  claim result.carry == Plant.all.sum(plant => @within_reach(:carry(plant)))
  claim result.tend == @store.size and result.haul == @waste

  Backlogs {
    cut: Plant.all.sum(plant => @to_cut(plant)),
    carry: Plant.all.sum(plant => @to_carry(plant)),
    tend: @store.size,
    haul: @waste,
  }
}

// The chore of the earliest sample that has a leaf waiting for this job.
spec fn Line.sample_chore(self, job: Job) -> Chore? {
  match job {
    :cut => some(
      :cut(
        try @sampled.first_where(plant => @is_sampling(plant) and @within_reach(:cut(plant)) > 0)
      )
    )
    :carry => some(
      :carry(
        try @sampled.first_where(plant => @is_sampling(plant) and @within_reach(:carry(plant)) > 0)
      )
    )
    else => none
  }
}

// Takes one load out of a job's backlog, for an ant that's at `place`.
pub fn Line.take_load(edit self, job: Job, place: Place) -> Chore {
  require @backlogs().of(job) > 0
  claim result.job() == job

  // A sample's leaf comes before any other.
  claim if (old self).sample_chore(job) is some(chore) { result == chore }

  // No forager sets out for a plant that's been rejected, or that has neither a trail nor a sample.
  claim if result.source() is :plant(plant) { @trail(plant) == :open or @is_sampling(plant) }
  claim every other: Job {
    @backlogs().of(other) == old @backlogs().of(other) - (if other == job { 1 } else { 0 })
  }

  claim every chore: Chore {
    @waiting(chore) == old @waiting(chore) - Int(chore == result)
  }

  match job {
    :cut => {
      plant = @plant_to_cut(place)
      @patches[Int(plant)].ripe -= 1
      if @is_sampling(plant) { @patches[Int(plant)].wanted -= 1 }
      prove every other: Plant { @to_carry(other) == old @to_carry(other) }
      proof one_fewer_to_cut(self, old self, plant, Plant.all)
      prove @backlogs().carry == old @backlogs().carry
      :cut(plant)
    }
    :carry => {
      plant = @plant_to_carry()
      @patches[Int(plant)].cut -= 1
      prove every other: Plant { @to_cut(other) == old @to_cut(other) }
      prove every other: Plant {
        @to_carry(other) == old @to_carry(other) - Int(other == plant)
      }

      prove @backlogs().carry == old @backlogs().carry - 1 by { cases plant }
      prove @backlogs().cut == old @backlogs().cut
      :carry(plant)
    }
    :tend => :tend(@store.remove(0))
    :haul => {
      @waste -= 1
      :haul
    }
  }
}

proof fn one_fewer_to_cut(line: Line, before: Line, plant: Plant, plants: [Plant]) {
  require every other: Plant {
    line.to_cut(other) == before.to_cut(other) - Int(other == plant)
  }

  claim plants.sum(other => line.to_cut(other))
    == plants.sum(other => before.to_cut(other)) - plants.count(other => other == plant)

  if plants.size > 0 { one_fewer_to_cut(line, before, plant, plants[1..]) }
}

// Unless a sample wants a leaf, a cutter stays on its plant while that has ripe leaves, and then
// goes to the one that has most.
fn Line.plant_to_cut(self, place: Place) -> Plant {
  sample = @sampled.first_where(plant => @is_sampling(plant) and @to_cut(plant) > 0)
  if sample is some(plant) { return plant }
  if place is :plant(plant) and @to_cut(plant) > 0 { return plant }
  Plant.all.max_by(plant => @to_cut(plant)) else panic("there are plants")
}

// A carrier goes for a sample's leaf, or else to the biggest pile.
fn Line.plant_to_carry(self) -> Plant {
  sample = @sampled.first_where(plant => @is_sampling(plant) and @to_carry(plant) > 0)
  if sample is some(plant) { return plant }
  Plant.all.max_by(plant => @to_carry(plant)) else panic("there are plants")
}

// Hands a finished load on to the next job.
pub fn Line.pass_on(edit self, chore: Chore) {
  claim every other: Chore {
    @waiting(other) == old @waiting(other) + Int(chore.next() == other)
  }

  match chore {
    :cut(plant) => @patches[Int(plant)].cut += 1
    :carry(plant) => @store.push(plant)
    :tend(_) => @waste += 1
    :haul => {}
  }
}

// Returns an unfinished load to the backlog that it came from.
pub fn Line.put_back(edit self, chore: Chore) {
  claim every other: Chore { @waiting(other) == old @waiting(other) + Int(chore == other) }

  match chore {
    :cut(plant) => {
      @patches[Int(plant)].ripe += 1
      @want_again(plant, 1)
    }
    :carry(plant) => @patches[Int(plant)].cut += 1
    :tend(plant) => @store.insert(0, plant)
    :haul => @waste += 1
  }
}

pub spec fn ripening(plant: Plant, ripe: Int, now: Int) -> Int {
  Int(now % plant.ripen_hours == 0 and ripe < plant.most_ripe)
}

pub fn Line.ripen(edit self, now: Hour) {
  claim every plant: Plant {
    @patch(plant).ripe == old @patch(plant).ripe + ripening(plant, old @patch(plant).ripe, now)
      and @patch(plant).cut == old @patch(plant).cut
  }

  for plant in Plant.all {
    edit patch = @patches[Int(plant)]
    if now % plant.ripen_hours == 0 and patch.ripe < plant.most_ripe { patch.ripe += 1 }
  }
}

// A plant's leaves that lie cut beneath it or in the store.
pub spec fn Line.lying(self, plant: Plant) -> Int {
  @waiting(:carry(plant)) + @waiting(:tend(plant))
}

// A pile that the foragers have abandoned rots away at a leaf a day.
pub spec fn rotting(trail: Trail, pile: Int) -> Int {
  if trail == :rejected { Int(pile > 0) } else { pile / 12 }
}

// Leaves that wilt outside just rot there, but those in the store have to be hauled away.
pub fn Line.wilt(edit self) {
  claim every plant: Plant {
    @patch(plant).cut == old @patch(plant).cut - rotting(@trail(plant), old @patch(plant).cut)
      and @patch(plant).ripe == old @patch(plant).ripe
  }

  claim @store == (old @store)[old @store.size / 12..]
  claim every plant: Plant { @waiting(:tend(plant)) <= old @waiting(:tend(plant)) }
  claim @waste == old @waste + old @store.size / 12

  // Each leaf that a sample loses is wanted again.
  claim every plant: Plant {
    if @is_sampling(plant) {
      @patch(plant).wanted + @lying(plant) == old @patch(plant).wanted + old @lying(plant)
    }
  }

  spoiled = @store.size / wilt_ratio
  for plant in Plant.all {
    is_abandoned = @trail(plant) == :rejected
    edit patch = @patches[Int(plant)]
    rotted = if is_abandoned { min(patch.cut, 1) } else { patch.cut / wilt_ratio }
    patch.cut -= rotted
    @wilted += rotted
    @want_again(plant, rotted + @store[..spoiled].count(leaf => leaf == plant))
  }

  @store.remove_range(0, spoiled)
  @waste += spoiled
  @wilted += spoiled
}
