import test_tabs { BrowserTab, TestColor, css, wait }

import ../helpers { continue_game, new_game, save_at, stewards_save, text_of }
import ../rules/castes { Backlogs }
import ../rules/season { Save, Season, Turn }
import ./geometry { Point }
import ./layout { hollow_of, leaf_of, perch, place_in_heap, spot }

with test_tabs

// The color of the moving layer at a point in the picture, once a frame has been drawn.
fn color_at(tab: BrowserTab, at: Point) -> TestColor {
  wait(250ms)
  scale = tab.bounding_box(css(".life")).width / width
  tab.color_at(css(".life"), at.x * scale, at.y * scale)
}

fn is_water(color: TestColor) -> Bool { color.a == 255 and color.b > color.r + 60 }

fn is_leaf(color: TestColor) -> Bool { color.a == 255 and color.g > color.b + 40 }

test "a puddle is drawn on just the side that's flooded" {
  tab = continue_game(save_at(30 * 24))
  expect is_water(color_at(tab, hollow_of(:east).moved(0.0, 11.0)))
  expect not is_water(color_at(tab, hollow_of(:west).moved(0.0, 11.0)))
}

test "an order lays an egg in the nursery" {
  tab = new_game()
  cradle = spot(:nursery, 16).moved(0.0, -5.0)
  expect color_at(tab, cradle).a == 0
  tab.click("Order 1 cutter")
  expect color_at(tab, cradle) == TestColor { r: 255, g: 246, b: 227, a: 255 }
}

test "the gallery holds one egg for each queen that has been ordered" {
  turns = List.filled(2, Turn { hour: 40 * 24, move: :order(:queen) })
  tab = continue_game(save_at(40 * 24, turns: turns))
  expect text_of(tab, "#queen .figure") == "2 of 8"
  expect color_at(tab, perch(1).moved(0.0, -7.0)).a == 255
  expect color_at(tab, perch(2).moved(0.0, -7.0)).a == 0
}

// The workers are all dead by now, so none walks in front of the heaps.
test "the heaps of leaves and waste are as big as their backlogs" {
  turns = List.filled(4, Turn { hour: 0, move: :order(:cutter) })
  save = save_at(100 * 24, turns: turns)
  Backlogs { tend, haul, .. } = Season.restore(save).colony.line.backlogs()
  tab = continue_game(save)
  expect text_of(tab, "#gardener .figure, #hauler .figure") == "{tend} waiting | {haul} waiting"
  expect is_leaf(color_at(tab, place_in_heap(layout.store_heap, tend - 1, 7.0)))
  expect color_at(tab, place_in_heap(layout.store_heap, tend + 20, 7.0)).a == 0
  last_load = place_in_heap(layout.waste_heap.moved(8.0, 8.0), haul - 1, 5.5)
  expect color_at(tab, last_load) == TestColor { r: 160, g: 143, b: 120, a: 255 }
}

test "the game fits a phone, and the orders fit a small laptop" {
  tab = continue_game(stewards_save(1, 72 * 24))
  tab.resize(360, 740)
  expect not tab.overflows_horizontally(css("html"))
  tab.resize(1366, 680)
  queen = tab.bounding_box(css("#queen"))
  expect queen.y + queen.height <= 680.0
}

test "a plant loses its outermost leaves as they're cut" {
  crown = layout.crown_of(:guava)
  last_leaf = crown.toward(leaf_of(:guava, 11), 1.2)
  expect color_at(new_game(), last_leaf).a == 255

  save = stewards_save(2, 79 * 24)
  expect Season.restore(save).colony.line.patch(:guava).ripe < 6
  expect color_at(continue_game(save), last_leaf).a == 0
}

test "the queens that were raised leave the gallery for the sky" {
  set_time_limit(120s)
  turns = List.filled(2, Turn { hour: 40 * 24, move: :order(:queen) })
  tab = continue_game(save_at(139 * 24, turns: turns))
  (second_queen, sky) = (perch(1).moved(-6.0, -8.0), Point { x: 600.0, y: 10.0 })
  expect color_at(tab, sky).a == 0
  tab.click("Skip to the flight")
  expect color_at(tab, second_queen).a == 255
  wait(5s)
  expect color_at(tab, second_queen).a < 50 and color_at(tab, sky).a > 50
}
