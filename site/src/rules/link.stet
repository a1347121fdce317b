// A challenge as the part of a link that follows the "#".
//
// After the word "puzzle" come the name in base64, the rows' edges, the columns' edges and the
// target, with a dot between parts and a dash between lanes. An edge is 0 if it bends to the sea.
// The target has to be the size of the floor, so a link that's cut short anywhere is refused.
import codec
import ./challenge { Challenge }
import ./grid { Grid }
import ./lane { Bend }
import ./spread

pub fn write(sent: Challenge) -> Text {
  name = codec.base64_url(sent.name)
  (rows, columns) = (write_lanes(sent.start.lanes(:row)), write_lanes(sent.start.lanes(:column)))
  target = sent.target.map(row => row.map(kind => kind.letter).join("")).join("-")
  "puzzle.{name}.{rows}.{columns}.{target}"
}

pub fn read(text: Str) -> Challenge? {
  ["puzzle", name, rows, columns, target] = text.split('.').list() else return none
  name_bytes = try codec.from_base64_exact(name, codec.base64_url_safe)
  start = try Grid.of(try read_lanes(rows), try read_lanes(columns))
  challenge.of(try name_bytes.utf8(), start, try spread.parse(target.replace("-", " ")))
}

fn write_lanes(lanes: [List<Bend>]) -> Text {
  lanes.map(bends => bends.map(bend => "{Int(bend)}").join("")).join("-")
}

fn read_lanes(text: Str) -> List<List<Bend>>? {
  var lanes = List<List<Bend>>()
  for digits in text.split('-') {
    if digits.bytes.any(digit => digit is not '0' | '1') { return none }
    lanes.push(digits.bytes.map(digit => if digit == '0' { Bend.sea } else { Bend.sky }))
  }

  lanes
}
