// Parses requests. Every number's range is checked here.
import ./measure { whole_factor }
import ./refusal { Refusal }
import ./state { Kind }
import ./survey { Row, Survey, Wellhead }
import ./uncertainty { Amount, Uncertainty }
import ./units { Azimuth, Depth, GridCoordinate, Inclination, kilometer }
import ./verdict { Criteria }

const max_name_size = 64
const upload_form = "name drilled|planned north east down radius growth"

type Spacing = Int where 0 <= it <= 100 * kilometer
type Factor = Int where whole_factor <= it <= 20 * whole_factor

pub data Upload { name: Text, kind: Kind, survey: Frozen<Survey> }

pub type Request =
  | add(Upload)
  | extend(handle: Text, rows: List<Row>, is_tied: Bool)
  | replace(handle: Text, upload: Upload)
  | remove(handle: Text)
  | list
  | path(handle: Text)
  | check(handle: Text, criteria: Criteria)

// Whether rows and an END follow this line. They do even if the rest of the line is wrong.
pub fn has_rows(line: Str) -> Bool { line.words().first() is some("ADD" | "EXTEND" | "REPLACE") }

pub fn parse(line: Str, rows: [Text]) -> Request fails Refusal {
  words = line.words().list()
  match words {
    ["ADD", _, _, _, _, _, _, _] => :add(parse_upload(words[1..], rows))
    ["ADD", ..] => fail Refusal.usage("ADD {upload_form}")
    ["EXTEND", handle] => :extend(handle, parse_rows(rows), is_tied: false)
    ["EXTEND", handle, "tied"] => :extend(handle, parse_rows(rows), is_tied: true)
    ["EXTEND", ..] => fail Refusal.usage("EXTEND handle [tied]")
    ["REPLACE", handle, _, _, _, _, _, _, _] => :replace(handle, parse_upload(words[2..], rows))
    ["REPLACE", ..] => fail Refusal.usage("REPLACE handle {upload_form}")
    ["REMOVE", handle] => :remove(handle)
    ["REMOVE", ..] => fail Refusal.usage("REMOVE handle")
    ["LIST"] => :list
    ["LIST", ..] => fail Refusal.usage("LIST")
    ["PATH", handle] => :path(handle)
    ["PATH", ..] => fail Refusal.usage("PATH handle")
    ["CHECK", handle, margin, range] => :check(handle, parse_check(margin, range))
    ["CHECK", ..] => fail Refusal.usage("CHECK handle margin range")
    ["SEPARATION", handle, limit, watch] => :check(handle, parse_separation(limit, watch, "0"))
    ["SEPARATION", handle, limit, watch, from] =>
      :check(handle, parse_separation(limit, watch, from))
    ["SEPARATION", ..] => fail Refusal.usage("SEPARATION handle limit watch [from]")
    else => fail Refusal.unknown_command
  }
}

fn parse_check(margin_word: Str, range_word: Str) -> Criteria {
  margin = parse_spacing(margin_word) else fail Refusal.bad_value("margin")
  range = parse_spacing(range_word) else fail Refusal.bad_value("range")
  if range < margin { fail Refusal.bad_value("range") }
  Criteria { measure: :clearance, conflict_below: margin, report_below: range }
}

fn parse_separation(limit_word: Str, watch_word: Str, from_word: Str) -> Criteria {
  limit = parse_factor(limit_word) else fail Refusal.bad_value("limit")
  watch = parse_factor(watch_word) else fail Refusal.bad_value("watch")
  if watch < limit { fail Refusal.bad_value("watch") }
  from = parse_depth(from_word) else fail Refusal.bad_value("from")
  Criteria { measure: :factor(from), conflict_below: limit, report_below: watch }
}

fn parse_upload(words: [Str], rows: [Text]) -> Upload {
  [name, kind_name, north, east, down, radius, growth] = words else panic("an upload has 7 words")
  if not is_name(name) { fail Refusal.bad_value("name") }
  kind = Kind.from_name(kind_name) else fail Refusal.bad_value("kind")
  wellhead = Wellhead {
    north: parse_coordinate(north) else fail Refusal.bad_value("north"),
    east: parse_coordinate(east) else fail Refusal.bad_value("east"),
    down: parse_coordinate(down) else fail Refusal.bad_value("down"),
  }

  uncertainty = Uncertainty {
    at_wellhead: parse_amount(radius) else fail Refusal.bad_value("radius"),
    per_kilometer: parse_amount(growth) else fail Refusal.bad_value("growth"),
  }

  parsed = parse_rows(rows)
  survey = Survey(wellhead, uncertainty, parsed) catch flaw { fail Refusal.flawed(flaw) }
  Upload { name, kind, survey: Frozen.of(survey) }
}

fn is_name(word: Str) -> Bool {
  word.size <= max_name_size and word.bytes.all(byte => byte is '!'..='~')
}

fn parse_coordinate(word: Str) -> GridCoordinate? { GridCoordinate.of(try units.parse(word)) }
fn parse_amount(word: Str) -> Amount? { Amount.of(try units.parse(word)) }
fn parse_spacing(word: Str) -> Spacing? { Spacing.of(try units.parse(word)) }
fn parse_factor(word: Str) -> Factor? { Factor.of(try units.parse(word)) }
fn parse_depth(word: Str) -> Depth? { Depth.of(try units.parse(word)) }
fn parse_inclination(word: Str) -> Inclination? { Inclination.of(try units.parse(word)) }
fn parse_azimuth(word: Str) -> Azimuth? { Azimuth.of(try units.parse(word)) }

fn parse_rows(lines: [Text]) -> List<Row> {
  List.filled_by(lines.size, i => parse_row(i + 1, lines[i]))
}

fn parse_row(row: Int, line: Str) -> Row {
  [depth, inclination, azimuth] = line.words().list() else fail Refusal.bad_row(row, "columns")
  Row {
    depth: parse_depth(depth) else fail Refusal.bad_row(row, "depth"),
    inclination: parse_inclination(inclination) else fail Refusal.bad_row(row, "inclination"),
    azimuth: parse_azimuth(azimuth) else fail Refusal.bad_row(row, "azimuth"),
  }
}
