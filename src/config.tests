const limits = `{"max_crosswind": 15, "max_tailwind": 5}`

fn runway(name: Str, sensors: Str = `"west"`) -> Text {
  "\{\"name\": \"{name}\", \"heading\": 90, \"sensors\": [{sensors}]}"
}

fn is_valid(runways: Str) -> Bool {
  json.try_decode<Config>("\{\"runways\": [{runways}], \"knots\": {limits}}") is not none
}

test "runways need different names, and sensors of their own" {
  expect is_valid("{runway("09L")}, {runway("09R")}")
  expect not is_valid("")
  expect not is_valid("{runway("09")}, {runway("09")}")
  expect not is_valid(runway("09", sensors: ""))
  expect not is_valid(runway("09", sensors: `"west", "west"`))
}

test "there may be 32 runways, with 8 sensors each and a window of ten minutes" {
  runways = List.filled_by(33, i => runway("{i}"))
  expect is_valid(runways[..32].join(", ")) and not is_valid(runways.join(", "))
  sensors = List.filled_by(9, i => "\"{i}\"")
  expect is_valid(runway("09", sensors[..8].join(", ")))
  expect not is_valid(runway("09", sensors.join(", ")))
  expect json.decode<Timing>(`{"window": 600}`).window == 10m
}

test "a name can't hold what would confuse a reply" {
  expect not is_valid(runway(each("", "0 9", "a=b", "a,b", "a:b", "12345678901234567")))
}

test "a fresh sample is always inside the window" {
  expect json.decode<Timing>(`{"stale": 1.5}`) == Timing { stale: 1.5s }
  expect json.try_decode<Timing>(`{"stale": 30, "window": 20}`) is none
  expect json.try_decode<Timing>(each(`{"window": 601}`, `{"stale": 0}`, `{"warm_up": -1}`)) is none
}

test "both limits have to be given, and a tie is never a reason to change" {
  expect json.decode<Limits>(limits) == Limits { max_crosswind: 15, max_tailwind: 5 }
  expect json.try_decode<Limits>(`{"max_crosswind": 15}`) is none
  expect json.try_decode<Limits>(`{"max_crosswind": 15, "max_tailwind": -1}`) is none
  expect json.try_decode<Limits>(limits.replace("}", `, "change_margin": 0}`)) is none
}

fn limits_with(more: Str) -> Limits? { json.try_decode<Limits>(limits.replace("}", ", {more}}")) }

test "the wet limits come together, and neither is above its dry limit" {
  expect not json.decode<Limits>(limits).has_wet()
  expect limits_with(`"wet_crosswind": 15, "wet_tailwind": 5`)?.has_wet() == true
  expect limits_with(`"wet_crosswind": 0, "wet_tailwind": 0`)?.has_wet() == true
  expect limits_with(each(`"wet_crosswind": 10`, `"wet_tailwind": 2`)) is none
  expect limits_with(`"wet_crosswind": 15.1, "wet_tailwind": 5`) is none
  expect limits_with(`"wet_crosswind": 15, "wet_tailwind": 5.1`) is none
  expect limits_with(`"wet_crosswind": 10, "wet_tailwind": -1`) is none
}

test "light_wind is a speed over 0, by default 5" {
  expect json.decode<Limits>(limits).light_wind == 5
  expect limits_with(`"light_wind": 0.1`)?.light_wind == 0.1
  expect limits_with(`"light_wind": 250`)?.light_wind == 250
  expect limits_with("\"light_wind\": {each("0", "-1", "250.1", "5.05", "null", `"low"`)}") is none
}

fn with_calm_runway(value: Str) -> Config? {
  runways = "\"runways\": [{runway("09")}, {runway("27")}]"
  json.try_decode<Config>("\{{runways}, \"calm_runway\": {value}, \"knots\": {limits}}")
}

test "calm_runway names one of the runways" {
  expect with_calm_runway(`"27"`)?.calm_runway == "27"
  expect with_calm_runway(each(`"99"`, `"9"`, `""`, `"west"`, "27", `["27"]`, "null")) is none
}
