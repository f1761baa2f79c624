import test_tabs { BrowserTab, TestColor, css, wait }

import ../helpers { continue_game, game_at, new_game, stewards_save, text_of }
import ../rules/castes { Backlogs }
import ../rules/games { fig_sampled, four_cutters, guava_sampled_late, season_at, two_queens }
import ../rules/line { Chore }
import ../rules/season { Season }
import ./geometry { Point }
import ./layout { hollow_of, leaf_of, perch, place_in_heap, spot }
import ./pose { load_spot, pose_of }

with test_tabs

// The color of the moving layer at a point in the picture, once a frame has been drawn.
fn color_at(tab: BrowserTab, at: Point) -> TestColor {
  wait(250ms)
  scale = tab.bounding_box(css(".life")).width / width
  tab.color_at(css(".life"), at.x * scale, at.y * scale)
}

fn is_water(color: TestColor) -> Bool { color.a == 255 and color.b > color.r + 60 }

fn is_leaf(color: TestColor) -> Bool { color.a == 255 and color.g > color.b + 40 }

test "a puddle is drawn on just the side that's flooded" {
  tab = game_at(30 * 24)
  expect is_water(color_at(tab, hollow_of(:east).moved(0.0, 11.0)))
  expect not is_water(color_at(tab, hollow_of(:west).moved(0.0, 11.0)))
}

test "an order lays an egg in the nursery" {
  tab = new_game()
  cradle = spot(:nursery, 16).moved(0.0, -5.0)
  expect color_at(tab, cradle).a == 0
  tab.click("Order 1 cutter")
  expect color_at(tab, cradle) == TestColor { r: 255, g: 246, b: 227, a: 255 }
}

test "the gallery holds one egg for each queen that has been ordered" {
  tab = game_at(40 * 24, turns: two_queens)
  expect text_of(tab, "#queen .figure") == "2 of 8"
  expect color_at(tab, perch(1).moved(0.0, -7.0)).a == 255
  expect color_at(tab, perch(2).moved(0.0, -7.0)).a == 0
}

// The workers are all dead by now, so none walks in front of the heaps.
test "the heaps of leaves and waste are as big as their backlogs" {
  season = season_at(100 * 24, turns: four_cutters)
  Backlogs { tend, haul, .. } = season.colony.line.backlogs()
  tab = continue_game(season.save())
  expect text_of(tab, "#gardener .figure, #hauler .figure") == "{tend} waiting | {haul} waiting"
  expect is_leaf(color_at(tab, place_in_heap(layout.store_heap, tend - 1, 7.0)))
  expect color_at(tab, place_in_heap(layout.store_heap, tend + 20, 7.0)).a == 0
  last_load = place_in_heap(layout.waste_heap.moved(8.0, 8.0), haul - 1, 5.5)
  expect color_at(tab, last_load) == TestColor { r: 160, g: 143, b: 120, a: 255 }
}

test "a plant loses its outermost leaves as they're cut" {
  crown = layout.crown_of(:guava)
  last_leaf = crown.toward(leaf_of(:guava, 11), 1.2)
  expect color_at(new_game(), last_leaf).a == 255

  save = stewards_save(2, 79 * 24)
  expect Season.restore(save).colony.line.patch(:guava).ripe < 6
  expect color_at(continue_game(save), last_leaf).a == 0
}

test "the queens that were raised leave the gallery for the sky" {
  set_time_limit(120s)
  tab = game_at(139 * 24, turns: two_queens)
  (second_queen, sky) = (perch(1).moved(-6.0, -8.0), Point { x: 600.0, y: 10.0 })
  expect color_at(tab, sky).a == 0
  tab.click("Skip to the flight")
  expect color_at(tab, second_queen).a == 255
  wait(5s)
  expect color_at(tab, second_queen).a < 50 and color_at(tab, sky).a > 50
}

fn is_gold(color: TestColor) -> Bool { color.r > 230 and 170 < color.g < 215 and color.b < 40 }

test "a sample's leaves are marked on their plant, until its trail is opened" {
  tab = new_game()
  expect not is_gold(color_at(tab, leaf_of(:fig, 13)))
  tab.click("Sample Fig")
  expect [13, 12, 11, 10].map(i => is_gold(color_at(tab, leaf_of(:fig, i))))
    == [true, true, true, false]
  tab.click("Open trail to Fig")
  expect not is_gold(color_at(tab, leaf_of(:fig, 13)))
}

test "a sample's leaf is marked while its carrier is on the way to it" {
  tab = game_at(100, turns: fig_sampled)
  expect is_gold(color_at(tab, load_spot(:carry(:fig), 0).moved(0.0, -5.0)))
}

test "a sample's leaf is marked as a carrier takes it home, and as a gardener puts it in" {
  (hour, chore, grip) =
    each((140, Chore.carry(:fig), point(6.0, -19.0)), (230, Chore.tend(:fig), point(13.0, -12.0)))
  colony = season_at(hour, turns: fig_sampled).colony
  index = colony.ants.find_where(ant => ant.task?.chore == chore) else panic("no ant has the leaf")
  Pose { at, ahead, .. } = pose_of(colony.ants[index], index, F64(hour))

  // The grip is measured along the ant and up from its feet.
  size = (0.3 + F64(colony.ants[index].caste.head) * 0.036) / at.distance_to(ahead)
  (dx, dy) = ((ahead.x - at.x) * size, (ahead.y - at.y) * size)
  up = if dx < 0.0 { -grip.y } else { grip.y }
  leaf = at.moved(grip.x * dx - up * dy, grip.x * dy + up * dx)
  expect is_gold(color_at(game_at(hour, turns: fig_sampled), leaf))
}

test "in the store, just the sample's leaf is marked, even after the verdict" {
  season = season_at(1050, turns: guava_sampled_late)
  store = season.colony.line.store
  tab = continue_game(season.save())
  guava = store.find(:guava) else panic("the third leaf has yet to wilt")
  expect is_gold(color_at(tab, place_in_heap(layout.store_heap, guava, 7.0)))
  other = color_at(tab, place_in_heap(layout.store_heap, store.size - 1, 7.0))
  expect is_leaf(other) and not is_gold(other)
}
