import ./samples { small_kiln, small_kiln_json, thick, thin, with_holds }

test "a wall at a band's limit is in that band" {
  expect small_kiln().band(thin("a")) == 0
  expect small_kiln().band(thick("a")) == 1
  expect small_kiln().band(Pot { ..thin("a"), wall_mm: 30 }) == 1
}

test "a pot may be as large as a car, but no larger" {
  kiln = small_kiln()
  expect kiln.misfit(thin("a", 100, 1000)) is none
  expect kiln.misfit(thin("a", 100.001, 1000)) == :too_heavy
  expect kiln.misfit(thin("a", 100, 1001)) == :too_wide
  expect kiln.misfit(Pot { ..thin("a"), wall_mm: 31 }) == :too_thick
}

expect small_kiln().passes(2.0) and not small_kiln().passes(2.0001)
expect small_kiln().layout().map(zone => zone.name) == ["preheat", "preheat", "firing", "cooling"]

test "settings that make no sense are refused" {
  (right, wrong) = each(
    ("[15, 30]", "[30, 15]"),
    ("[15, 30]", "[15, 15]"),
    ("[10, 40]", "[10]"),
    ("[10, 40]", "[10, -1]"),
    (`"positions": 2`, `"positions": 0`),
    (`"car_weight_kg": 100`, `"car_weight_kg": 0`),
    (`"recheck_seconds": 60`, `"recheck_seconds": 0`),
    (`"max_moisture_percent": 2`, `"max_moisture_percent": 101`),
  )
  expect json.try_decode<Kiln>(small_kiln_json.replace(right, wrong)) is none
}

test "a wrong list of holds is refused by name" {
  holds =
    each("[]", "[0]", "[0, 1, 2]", "[0, -1]", "[0, 1.5]", `[0, "1"]`, "[0, null]", "3", "null")
  message = {
    _ = json.decode_strict<Kiln>(with_holds(small_kiln_json, holds))
    "accepted"
  } catch e {
    "{e}"
  }

  expect message.contains("hold_pushes")
}
