// Works out where an ant is, and what it's doing, partway through its task.
import ../rules/ant { Ant, Task }
import ../rules/line { Chore }
import ./geometry { Point, along, jitter, length, progress, scatter }
import ./layout { pile_of, spot, way_between }

pub type Activity = resting | walking | chewing

// `ahead` is a point that the ant is facing.
pub data Pose { at: Point, ahead: Point, activity: Activity, load: Chore? = none }

pub fn Pose.facing_right(at: Point) -> Pose {
  Pose { at, ahead: at.moved(1.0, 0.0), activity: :resting }
}

pub fn pose_of(ant: Ant, index: Int, hour: F64) -> Pose {
  task = ant.task else return standing(spot(ant.place, index), index, :resting)

  // To the rules, a load in the same place is no distance away, but here there's a room to cross.
  is_nearby = task.reaches_load_at == task.started_at and task.chore is not :cut(_)
  walk_ends_at = if is_nearby { task.sets_off_at } else { task.reaches_load_at }
  if hour < F64(walk_ends_at) {
    return walking(way_to_load(task, index), hour, task.started_at, walk_ends_at)
  }

  if hour < F64(task.sets_off_at) or task.chore is :cut(_) {
    return standing(load_spot(task.chore, index), index, :chewing)
  }

  pose = if hour < F64(task.arrives_at) {
    walking(way_with_load(task, index), hour, task.sets_off_at, task.arrives_at)
  } else {
    standing(spot(task.chore.destination(), index), index, :chewing)
  }

  Pose { ..pose, load: task.chore }
}

fn standing(at: Point, index: Int, activity: Activity) -> Pose {
  facing = if scatter(index, 9) < 0.5 { -1.0 } else { 1.0 }
  Pose { at, ahead: at.moved(facing, 0.2 * jitter(index, 10)), activity }
}

// An ant faces along a short stretch of its path, which rounds off the corners.
fn walking(path: [Point], hour: F64, start: Int, end: Int) -> Pose {
  share = progress(hour, F64(start), F64(end))
  stretch = 9.0 / max(length(path), 1.0)
  (behind, ahead) = (along(path, share - stretch), along(path, share + stretch))
  at = along(path, share)
  Pose { at, ahead: at.moved(ahead.x - behind.x, ahead.y - behind.y), activity: :walking }
}

pub fn load_spot(chore: Chore, index: Int) -> Point {
  match chore {
    :carry(plant) => pile_of(plant)
    :haul => layout.waste_heap.moved(14.0 * jitter(index, 11), -4.0)
    :tend(_) => layout.store_heap.moved(26.0 + 12.0 * jitter(index, 11), -3.0)
    :cut(plant) => spot(:plant(plant), index)
  }
}

fn way_to_load(task: Task, index: Int) -> List<Point> {
  var turns = way_between(task.from, task.chore.source(), task.floods)

  // A pile lies short of its plant's stem, and an ant that's up the plant has to climb down to it.
  if task.chore is :carry(plant) {
    if turns.is_empty() { turns.push(layout.foot_of(plant)) } else { _ = turns.pop() }
  }

  [spot(task.from, index)] + turns + [load_spot(task.chore, index)]
}

fn way_with_load(task: Task, index: Int) -> List<Point> {
  turns = way_between(task.chore.source(), task.chore.destination(), task.floods)
  first_turn = if task.chore is :carry(_) { 1 } else { 0 }
  [load_spot(task.chore, index)] + turns[first_turn..] + [spot(task.chore.destination(), index)]
}
