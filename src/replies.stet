// Writes the replies that have several lines or numbers.
import ./geometry { Point }
import ./state { Well }
import ./uncertainty { Radius }
import ./units { Depth }

pub fn listing(wells: [(Text, Well)]) -> Text {
  var reply = "OK {wells.size}\n"
  for (handle, well) in wells {
    reply.add("{handle} {well.name} {well.kind.name} {units.format(well.survey.total_depth())}\n")
  }

  reply
}

pub fn path_point(depth: Depth, point: Point, radius: Radius) -> Text {
  numbers: List<Int> = [depth, point.north, point.east, point.down, radius]
  "{numbers.map(units.format).join(" ")}\n"
}
