// The names of the chambers, and a count beside each backlog, in the color of its job's caste.
import browser

import ../colors { caste_color }
import ../rules/castes { Job }
import ../rules/line { Line }
import ../rules/plants { Plant }
import ./brush { Pen, write }
import ./geometry { Point, point }
import ./layout { Room, crown_of, pile_of, waste_heap }

pub fn paint_rooms(pen: Pen) {
  for room in Room.all {
    write(pen, room.title.upper_ascii(), room.label(), 13, "rgb(250 225 190 / 0.75)")
  }
}

pub fn paint_backlogs(pen: Pen, line: Line) {
  for plant in Plant.all {
    paint_count(pen, :cut, line.to_cut(plant), crown_of(plant).moved(0.0, 2.0))
    paint_count(pen, :carry, line.to_carry(plant), pile_of(plant).moved(0.0, -48.0))
  }

  paint_count(pen, :tend, line.store.size, point(Room.store.x + 30.0, Room.store.y - 24.0))
  paint_count(pen, :haul, line.waste, waste_heap.moved(14.0, -76.0))
}

fn paint_count(pen: Pen, job: Job, count: Int, at: Point) {
  if count == 0 { return }
  color = caste_color(job.specialist)
  pen.fill_style = "rgb(20 12 8 / 0.82)"
  pen.stroke_style = color
  pen.line_width = 1.5
  pen.begin_path()
  pen.round_rect(at.x - 15.0, at.y - 11.0, 30, 22, 11)
  pen.fill()
  pen.stroke()
  write(pen, "{count}", at.moved(0.0, 1.0), 14, color)
}
