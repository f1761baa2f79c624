// One ant: its life from brood to old age, and the task that it's on.
import ./calendar { Hour, hours_per_day }
import ./castes { Caste, choose_job, is_right_choice }
import ./forest { Floods }
import ./line { Chore, Line }
import ./trails { Place, paces_between, paces_per_hour }

const mulch_hours = 42
const pick_up_hours = 2

// An ant that fills in at another caste's job takes this many times as long over its load.
pub const fill_in_slowness = 2

pub type Stage = brood | adult | dead

// The ant walks from `from` to its load, works on it there, carries it off, and works on it again.
// It keeps to the route that it set out on, whatever the weather does afterward.
pub data Task {
  chore: Chore,
  from: Place,
  floods: Floods,
  started_at: Int,
  reaches_load_at: Int,
  sets_off_at: Int,
  arrives_at: Int,
  done_at: Int,
}

// An ant's stage follows from the hour that it was ordered, so nothing can hurry or delay it.
// `place` is where it hatched or ended its last task.
pub type Ant {
  pub readonly caste: Caste,
  pub readonly ordered_at: Int,
  pub readonly place: Place,
  pub readonly task: Task? = none,
}
  claim if @task is some(task) { @caste.can_do(task.chore.job()) }
  claim if @task is some(task) { task.from == @place and task.follows_its_route(@caste) }
  claim every method { @caste == old @caste and @ordered_at == old @ordered_at }
  // Looking for work is the only way to get a task.
  claim every method except [look_for_work] { @task is none or @task == old @task }

// Both walks take as long as their routes do, puddles included, and the work comes on top of that.
pub spec fn Task.follows_its_route(self, caste: Caste) -> Bool {
  (source, destination) = (@chore.source(), @chore.destination())
  slowness = if @chore.job().specialist == caste { 1 } else { 2 }
  @reaches_load_at - @started_at == slowness * hours_on_foot(@from, source, @floods)
    and @arrives_at - @sets_off_at == slowness * hours_on_foot(source, destination, @floods)
    and @reaches_load_at < @sets_off_at
    and @arrives_at <= @done_at
}

pub spec fn hours_on_foot(from: Place, to: Place, floods: Floods) -> Int {
  (paces_between(from, to, floods) + 14) / 15
}

pub fn Ant.new(caste: Caste, ordered_at: Int, place: Place = :nursery) -> Ant {
  claim result.caste == caste and result.ordered_at == ordered_at and result.task is none

  Ant { caste, ordered_at, place }
}

pub fn Ant.hatches_at(self) -> Int { @ordered_at + @caste.brood_days * hours_per_day }

pub fn Ant.dies_at(self) -> Int { @hatches_at() + @caste.life_days * hours_per_day }

pub fn Ant.stage(self, hour: Int) -> Stage {
  claim (result == :brood) == (hour - @ordered_at < 24 * @caste.brood_days)
  claim (result == :dead) == (hour - @ordered_at >= 24 * (@caste.brood_days + @caste.life_days))

  if hour < @hatches_at() { :brood } else if hour < @dies_at() { :adult } else { :dead }
}

pub fn Ant.is_idle(self, hour: Int) -> Bool {
  spec age = hour - @ordered_at - 24 * @caste.brood_days
  claim result == (@task is none and 0 <= age < 24 * @caste.life_days)

  @stage(hour) == :adult and @task is none
}

// The chore that the ant is due to have finished by this hour, if any.
pub spec fn Ant.finishes(self, hour: Int) -> Chore? {
  if @task is some(task) and task.done_at <= hour { some(task.chore) } else { none }
}

pub spec fn Ant.holds(self, chore: Chore) -> Bool { @task is some(task) and task.chore == chore }

// The chore that the ant leaves its load to at this hour: the next one if it has finished, and its
// own if it has died.
pub spec fn Ant.sets_down(self, hour: Int) -> Chore? {
  task = @task else return none
  if task.done_at <= hour { return task.chore.next() }
  if @stage(hour) == :dead { some(task.chore) } else { none }
}

pub spec fn Ant.is_still_busy(self, hour: Int) -> Bool {
  @task is some(task) and hour < task.done_at and @stage(hour) != :dead
}

pub spec fn Ant.place_at(self, hour: Int) -> Place {
  if @finishes(hour) is some(chore) { chore.destination() } else { @place }
}

// The chore that the ant set out for at this hour, if any.
pub spec fn Ant.starts(self, hour: Int) -> Chore? {
  if @task is some(task) and task.started_at == hour { some(task.chore) } else { none }
}

pub spec fn Ant.has_no_old_task(self, hour: Int) -> Bool {
  if @task is some(task) { task.started_at == hour }
}

pub fn Ant.look_for_work(edit self, edit line: Line, floods: Floods, now: Hour) {
  claim if old @is_idle(now) {
    is_right_choice(@task.map(task => task.chore.job()), @caste, old line.backlogs())
  } else {
    identical(self, old self) and identical(line, old line)
  }

  if not @is_idle(now) { return }
  job = choose_job(@caste, line.backlogs()) else return
  @task = @plan(line.take_load(job, @place), floods, now)
}

pub fn Ant.plan(self, chore: Chore, floods: Floods, now: Hour) -> Task {
  slowness = if chore.job().specialist == @caste { 1 } else { fill_in_slowness }
  (hours_at_source, hours_at_destination) = match chore {
    :cut(plant) => (plant.cut_hours, 0)
    :tend(_) => (pick_up_hours, mulch_hours)
    :carry(_) | :haul => (pick_up_hours, 0)
  }

  reaches_load_at = now + slowness * walking_hours(@place, chore.source(), floods)
  sets_off_at = reaches_load_at + slowness * hours_at_source
  arrives_at = sets_off_at + slowness * walking_hours(chore.source(), chore.destination(), floods)
  done_at = arrives_at + slowness * hours_at_destination
  Task {
    chore,
    from: @place,
    floods,
    started_at: now,
    reaches_load_at,
    sets_off_at,
    arrives_at,
    done_at,
  }
}

fn walking_hours(from: Place, to: Place, floods: Floods) -> Int {
  paces_between(from, to, floods).ceil_div(paces_per_hour)
}

// Returns the chore that the ant has just finished, if any. One that dies first drops its load.
pub fn Ant.work(edit self, edit line: Line, now: Hour) -> Chore? {
  Task { chore, done_at, .. } = try @task
  if done_at <= now {
    line.pass_on(chore)
    @place = chore.destination()
    @task = none
    return chore
  }

  if @stage(now) == :dead {
    line.put_back(chore)
    @task = none
  }

  none
}
