expect format(0) == "0:00:00.000"
expect format(3_599_999) == "0:59:59.999"
expect format(3_723_040) == "1:02:03.040"
expect format(360_000_000) == "100:00:00.000"

expect parse("2") == 2000
expect parse("2.5") == 2500
expect parse("0.05") == 50
expect parse("215") == 215_000
expect parse("3:35") == 215_000
expect parse("90:00") == 5_400_000
expect parse("1:02:03.040") == 3_723_040
expect parse("99:59:59.999") == 359_999_999

test "a time that's malformed, too fine or too long is refused" {
  expect parse(
    each(
      "",
      ".5",
      "5.",
      "1.2.3",
      "0.0005",
      "-1",
      "+1",
      "1.-5",
      "1e3",
      "2s",
      "1,5",
      ":30",
      "1:",
      "1:5",
      "1:60",
      "1:005",
      "0:00:00:01",
      "100:00:00",
      "4294967295:00:00",
      "99999999999999999999",
    )
  ) is none
}

test "a time reads back to the millisecond" (ms: Ms) { expect parse(format(ms)) == ms }
