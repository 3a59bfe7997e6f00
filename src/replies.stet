// Writes the replies that have several lines or numbers.
import ./state { Well }
import ./units

pub fn listing(wells: [(Text, Well)]) -> Text {
  var reply = "OK {wells.size}\n"
  for (handle, well) in wells {
    reply.add("{handle} {well.name} {well.kind.name} {units.format(well.survey.total_depth())}\n")
  }

  reply
}
