const tap = "push 100% at 0 for 0.62\n"

test "pushes and brakes are read in any order, in ticks and percent" {
  expect read("brake 50% at 10 for 1.24\n{tap}", 20) == [
    WrittenPulse { start: 500, end: 562, percent: -50 },
    WrittenPulse { start: 0, end: 31, percent: 100 },
  ]
}

test "at and for are rounded separately, and halves go up" {
  expect read("push 1% at 0.01 for 0.01", 20) == [WrittenPulse { start: 1, end: 2, percent: 1 }]
  expect read("push 1% at 0.009 for 0.029", 20) == [WrittenPulse { start: 0, end: 1, percent: 1 }]
  expect read("push 1% at 3600 for 3600.000", 1)
    == [WrittenPulse { start: 3_600_000, end: 7_200_000, percent: 1 }]
}

test "comments, blank lines and an editor's habits don't matter" {
  expect read("\u{feff}# Mine\r\n \t\r\n  # Again\r\n push\t100%  at 0. for .62 \r\n", 20)
    == read(tap, 20)
  expect read(concat(["# caf", [0xe9], "\n{tap}"]), 20) == read(tap, 20)
}

test "there are 1 to 12 pulses" {
  expect read(each("", "\n", "# push 100% at 0 for 1\n"), 20) fails :no_pulses
  expect read(tap.repeat(12), 20).size == 12
  expect read(tap.repeat(13), 20) fails :too_many
}

test "a bad line is named, counting the lines that are skipped" {
  line = each(
    "pull 100% at 0 for 1",
    "Push 100% at 0 for 1",
    "push 100 at 0 for 1",
    "push % at 0 for 1",
    "push 0% at 0 for 1",
    "push 101% at 0 for 1",
    "push 50.0% at 0 for 1",
    "push +5% at 0 for 1",
    "push 99999999999999999999% at 0 for 1",
    "push 100% for 1 at 0",
    "push 100% at 0 for",
    "push 100% at 0 for 1 # gently",
    "push 100% at -0 for 1",
    "push 100% at 1e1 for 1",
    "push 100% at . for 1",
    "push 100% at 1.2.3 for 1",
    "push 100% at 3600.001 for 1",
    "push 100% at 0 for 3600.001",
    "push 100% at 0 for 0.6201",
    "push 100% at 0 for 0.6200",
    "push 100% at 0 for 99999999999999999999",
    "push 100% at 0 for 1s",
  )
  expect read("# Mine\n\n{tap}{line}\n{tap}", 20) fails :bad_line(4)
}

test "a line that isn't text is a bad one" {
  expect read(concat([tap, [0xff, 0xfe]]), 20) fails :bad_line(2)
}

test "a pulse that rounds to no ticks is named" {
  expect read("{tap}\nbrake 100% at 2 for {each("0", "0.009")}", 20) fails :no_ticks(3)
}

type Milliseconds = Int where 0 <= it <= 3_600_000

test "any pulse that's written out is read to the nearest ticks" (
  is_push: Bool,
  percent: LeverPercent,
  times: (Milliseconds, Milliseconds),
  tick_ms: TickMs,
) {
  (kind, lever) = if is_push { ("push", percent) } else { ("brake", -percent) }
  line = "{kind} {percent}% at {Seconds.units(times.0)} for {Seconds.units(times.1)}"
  [start, lasting] = [times.0, times.1].map(time => {
    time / tick_ms + (if 2 * (time % tick_ms) >= tick_ms { 1 } else { 0 })
  }) else panic("there are two times")

  if lasting == 0 {
    expect read(line, tick_ms) fails :no_ticks(1)
  } else {
    expect read(line, tick_ms) == [WrittenPulse { start, end: start + lasting, percent: lever }]
  }
}
