// Reads a datagram, which is one line of the form `VERB ID name=value …`.
import ./boat { Name }
import ./outlook { Mark }
import ./reading { Reading }
import ./recent_wind { SampleTime }
import ./units { Angle, Bearing, Distance, Knots, Miles, Side, Speed, WindAngle }

const max_id_size = 16

// Each case is named as it's sent. A field with no `=` is refused as soon as it's met, before any
// value is read. One that `is_reported_last` has to wait for the others, so it counts as empty.
pub table Field | is_reported_last: Bool {
  token         | false
  t             | false
  awa           | false
  aws           | false
  bsp           | false
  hdg           | false
  set           | false
  drift         | false
  brg           | false
  dist          | false
  keep          | true
  sail          | false
  sails         | false
  rev           | false
}

// STATUS changes nothing, but its reply can be long, so a stranger mustn't be able to aim it.
pub table Verb | word: Str | is_for_crew: Bool | fields: [Field] {
  target       | "TARGET"  | false             | [:awa, :aws, :bsp, :hdg, :set, :drift, :brg, :dist, :keep]
  steady       | "STEADY"  | false             | [:brg, :dist, :keep]
  feed         | "FEED"    | true              | [:token, :t, :awa, :aws, :bsp, :hdg, :set, :drift]
  status       | "STATUS"  | true              | [:token]
  damage       | "DAMAGE"  | true              | [:token, :sail]
  repair       | "REPAIR"  | true              | [:token, :sail, :rev]
  hoist        | "HOIST"   | true              | [:token, :sails, :rev]
}

// The reply repeats `id`, so that a display can match it to its request.
pub data Request { verb: Verb, id: Str, words: List<Str> }

pub type Fields { values: Map<Field, Text> }

// Says what's wrong with a request. It never holds the sender's text.
pub type Invalid = unknown_field | repeated(Field) | missing(Field) | bad(Field)

// Returns none if the datagram isn't a request at all. That gets no reply, or two servers could be
// set answering each other's errors forever.
pub fn parse(datagram: [u8]) -> Request? {
  words = (try datagram.utf8()).words().list()
  [word, id, ..] = words[..] else return none
  verb = try Verb.all.first_where(each_verb => each_verb.word == word)
  if id.size > max_id_size or not id.bytes.all(c => c.is_letter() or c.is_digit()) { return none }
  Request { verb, id, words: copy words[2..] }
}

pub fn Request.fields(self) -> Fields fails Invalid {
  var values = Map<Field, Text>()
  for word in @words {
    (name, value) = word.cut('=')
    field = @verb.fields.first_where(known => known.name == name) else fail :unknown_field
    if values.has(field) { fail :repeated(field) }
    if value is none and not field.is_reported_last { fail :bad(field) }
    values[field] = value else ""
  }

  Fields { values }
}

pub fn Fields.reading(self) -> Reading fails Invalid {
  Reading {
    apparent_angle: @get(:awa, parse_wind_angle),
    apparent_speed: @get(:aws, parse_knots),
    boat_speed: @get(:bsp, parse_knots),
    heading: @get(:hdg, parse_bearing),
    set: @get(:set, parse_bearing),
    drift: @get(:drift, parse_knots),
  }
}

pub fn Fields.mark(self) -> Mark fails Invalid {
  Mark {
    bearing: @get(:brg, parse_bearing),
    distance: if @values.has(:dist) { @get(:dist, parse_miles) } else { none },
  }
}

pub fn Fields.keep(self) -> Bool fails Invalid {
  @values.has(:keep) and @get(:keep, parse_yes_or_no)
}

pub fn Fields.time(self) -> SampleTime fails Invalid { @get(:t, parse_time) }

pub fn Fields.token(self) -> Text fails Invalid { @values.get(:token) else fail :missing(:token) }

pub fn Fields.name(self, field: Field) -> Name fails Invalid { @get(field, text => Name.of(text)) }

pub fn Fields.revision(self) -> Int fails Invalid { @get(:rev, text => text.parse_digits(10)) }

// Reads a field that has to be there.
fn Fields.get<T: Owned>(self, field: Field, parse_value: fn(Str) -> T?) -> T fails Invalid {
  text = @values.get(field) else fail :missing(field)
  parse_value(text) else fail :bad(field)
}

fn parse_knots(text: Str) -> Knots? { Knots.of(try Speed.read(text)) }

fn parse_miles(text: Str) -> Miles? { Miles.of(try Distance.read(text)) }

fn parse_time(text: Str) -> SampleTime? { SampleTime.of(try text.parse_digits(10)) }

table parse_yes_or_no(text: Str) -> Bool? {
  "yes" => true
  "no"  => false
  else  => none
}

// Some compasses call north 360.
fn parse_bearing(text: Str) -> Bearing? {
  degrees = try text.parse_digits(10)
  if degrees == 360 { 0 } else { Bearing.of(degrees) }
}

// Reads an angle and its side, such as `32S`.
fn parse_wind_angle(text: Str) -> WindAngle? {
  side = try Side.all.first_where(each_side => text.ends_with(each_side.letter))
  degrees = try Angle.of(try text.trim_suffix(side.letter).parse_digits(10))
  WindAngle { degrees, side }
}

expect parse_knots("7.25") == 7.25 and parse_knots("200") == 200
expect parse_knots(each("", "-1", "200.01", "7.255", "NaN", "9".repeat(30))) is none
expect parse_miles("21600") == 21_600 and parse_miles(each("-1", "21600.01")) is none
expect parse_time("0") == 0 and parse_time("9999999999") == 9_999_999_999
expect parse_time(each("", "-1", "1.5", "10000000000", "9".repeat(30))) is none
expect parse_bearing("045") == 45 and parse_bearing("360") == 0
expect parse_bearing(each("", "-1", "361", "4.5", "9".repeat(30))) is none
expect parse_wind_angle("180P") == WindAngle { degrees: 180, side: :port }
expect parse_wind_angle(each("", "S", "32", "181S", "-3S", "32SS", "32s")) is none
