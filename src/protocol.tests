type UnixMs = Int where 0 <= it <= 10_000_000_000_000

test "a sample reads back as it was written" (wind: Wind, taken: UnixMs) {
  datagram = "SAMPLE west-1 {taken} {wind.direction.zero_pad(3)} {wind.speed}\r\n"
  reading = Reading { sensor: "west-1", taken: Moment.from_ms(taken), wind }
  expect parse_reading(datagram) == :valid(reading)
  expect parse_poll(datagram) is :foreign
}

test "no reply is taken for a request" (poll: Poll, outcome: Outcome, report: Report) {
  replies: List<Text> = [
    malformed_reply,
    reading_reply(outcome),
    unknown_runway_reply(poll),
    report_reply(poll, report),
  ]
  for reply in replies {
    expect parse_poll(reply) is :foreign and parse_reading(reply) is :foreign
  }
}

expect parse_poll(concat(["WIND ", [u8(0xff)]])) is :malformed
expect parse_reading("SAMPLE west -1 90 5") is :malformed
expect [seconds_text(0s), seconds_text(1us), seconds_text(15s)] == ["0.0", "0.1", "15.0"]
expect direction_text(:from(5)) == "005" and direction_text(:variable) == "variable"
