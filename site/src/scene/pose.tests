import ../rules/calendar { days }
import ../rules/forest { Floods }
import ../rules/line { Line }
import ../rules/steward

fn carrier_for_hibiscus(floods: Floods) -> Ant {
  var ant = Ant(:carrier, -500, place: :store), line = Line()
  line.pass_on(:cut(:hibiscus))
  ant.look_for_work(edit line, floods, 0)
  ant
}

fn highest_point(ant: Ant) -> F64 {
  List.filled_by(300, i => pose_of(ant, 0, F64(i) / 4.0).at.y).min() else panic("there are 300")
}

test "a carrier goes out empty, picks its leaf from the pile, and brings it to the store" {
  ant = carrier_for_hibiscus(Floods {})
  expect pose_of(ant, 0, 12.0).load is none
  expect pose_of(ant, 0, 25.0).at == Point { x: 418.0, y: 270.0 }
  expect pose_of(ant, 0, 30.0).load == some(:carry(:hibiscus))
  expect pose_of(ant, 0, 50.0).at == spot(:store, 0)
}

test "a carrier climbs the arch only when its own trail is flooded" {
  expect highest_point(carrier_for_hibiscus(Floods { east: true })) > 245.0
  expect highest_point(carrier_for_hibiscus(Floods { west: true })) < 170.0
}

test "no ant jumps from one hour to the next, through a busy and rainy month" {
  var season = steward.play(1, days(45))
  for _ in 0..days(30) {
    before = season.colony
    steward.carry_on(edit season, before.now + 1)
    colony = season.colony
    hour = F64(colony.now)
    for i, ant in before.ants {
      if colony.ants[i].stage(colony.now) != :adult { continue }
      expect pose_of(ant, i, hour).at.distance_to(pose_of(colony.ants[i], i, hour).at) < 1.0
    }
  }
}
