// Journals that are written by hand, for the other tests. They're plain text, so they show a change
// to the format. Each helper returns a list of events, and `ids` has a space between its pots.
import crc
import json

pub data PotSizes { kg: Text, cm2: Int, wall_mm: Int }

pub fn PotSizes.new(kg: Str, cm2: Int, wall_mm: Int) -> PotSizes { PotSizes { kg, cm2, wall_mm } }

// These are for samples.three_band_kiln_json, whose cars take two thin pots or three thick ones.
pub const thin_walled = PotSizes("10", 10000, 10)
pub const middling = PotSizes("20", 2500, 20)
pub const thick_walled = PotSizes("80", 6400, 35)

pub fn journal_text(events: [Text], at: Str = "08:00:00") -> Text {
  var text = ""
  for event in events {
    entry = "\{\"at\":\"2027-01-04T{at}Z\",\"event\":{event}}"
    text.add("{crc.crc32(0, entry).hex(8)} {entry}\n")
  }

  text
}

// `settings` is the text of a kiln.json, on one line.
pub fn started(settings: Str) -> List<Text> { [`{"type":"started",` + settings[1..]] }

pub fn arrived(ids: Str, sizes: PotSizes) -> List<Text> {
  fields = "\"weight_kg\":{sizes.kg},\"floor_cm2\":{sizes.cm2},\"wall_mm\":{sizes.wall_mm}"
  ids.words().map(id => "\{\"type\":\"arrived\",\"id\":\"{id}\",{fields}}")
}

pub fn checked(ids: Str, percent: F64 = 1.0) -> List<Text> {
  events_of("checked", ids, ",\"moisture_percent\":{percent}")
}

// Each of these pots arrives and passes.
pub fn dry(ids: Str, sizes: PotSizes) -> List<Text> {
  ids.words().list().flat_map(id => arrived(id, sizes) + checked(id))
}

pub fn withdrawn(ids: Str) -> List<Text> { events_of("withdrawn", ids) }
pub fn rushed(ids: Str) -> List<Text> { events_of("rushed", ids) }

// Only old versions of the program wrote this.
pub fn turned_away(ids: Str) -> List<Text> {
  events_of("turned_away", ids, `,"reason":"too_heavy"`)
}

pub fn ordered(ids: Str, stood_seconds: Int) -> List<Text> {
  pots = ids.words().map(id => "{id}")
  event = json.object().put("type", "push_ordered")
  [event.put("pots", pots).put("stood_seconds", stood_seconds).finish()]
}

pub fn confirmed() -> List<Text> { [`{"type":"pushed"}`] }

// A car with these pots is ordered, and goes in.
pub fn push_of(ids: Str, stood_seconds: Int = 600) -> List<Text> {
  ordered(ids, stood_seconds) + confirmed()
}

fn events_of(kind: Str, ids: Str, more_fields: Str = "") -> List<Text> {
  ids.words().map(id => "\{\"type\":\"{kind}\",\"pot\":\"{id}\"{more_fields}}")
}
