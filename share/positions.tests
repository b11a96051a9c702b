fn at(text: Str) -> Position { Position.read(text) else panic("not a position") }
fn meters(one: Str, other: Str) -> Int { at(one).square().meters_to(at(other).square()) }

test "a position is rounded to six decimals, and shown without zeros at its end" {
  (typed, shown) = each(
    ("-6.1175, 106.7906", "-6.1175, 106.7906"),
    (" -6.117500,106.790600 ", "-6.1175, 106.7906"),
    ("-6.12345678, 106.78901234", "-6.123457, 106.789012"),
    ("-6.0000005, 107.00000049999999999999999999", "-6.000001, 107"),
    ("-5.9999995, 106.9999995", "-6, 107"),
    ("-6.5, 106.3", "-6.5, 106.3"),
    ("-5, 107.2", "-5, 107.2"),
    ("-6.5000004, 107.2000004", "-6.5, 107.2"),
  )
  expect "{at(typed)}" == shown
}

test "anything else is refused" {
  typed = each(
    "6.1175, 106.7906",
    "106.7906, -6.1175",
    "-6.1175",
    "-6.1175,",
    "",
    "-6.1175 106.7906",
    "-6.500001, 107",
    "-4.999999, 107",
    "-6, 106.299999",
    "-6, 107.200001",
    "-6, -107",
    "-6,1175, 106,7906",
    "-6.1, 106.7, 5",
    "-6., 107",
    "--6, 107",
    "-+6, 107",
    "-6.-1, 107",
    "-6.1e0, 107",
    "-6.1234567x, 107",
    "-6.1.1, 107",
    "-99999999999999999999, 107",
    "-9223372036854775807, 107",
  )
  expect Position.read(typed) is none
}

test "a position reads back as it's shown" (position: Position) {
  expect Position.read("{position}") == position
}

test "a distance goes by squares" {
  expect meters("-6.1179, 106.7909", "-6.117, 106.79") == 0
  expect meters("-6.1179, 106.7909", "-6.118, 106.791") == 160
  expect meters("-6.1179, 106.7909", "-6.12, 106.794") == 550
  expect meters("-6.1179996, 106.79", "-6.117, 106.79") == 110
  expect meters("-6.5, 106.3", "-5, 107.2") == 192_420
}
