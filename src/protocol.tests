expect parse("SCAN r-1 7 AKE12345BA 00/x")
  == :write("r-1", :step(HandoverId(7), :scan(Scan { container: "AKE12345BA", seal: "00/x" })))

expect parse(each("", "holder AKE1", "GET / HTTP/1.1")) fails :unknown_command

test "a malformed argument is refused" {
  line: Text = each(
    "REGISTER AKE1",
    "REGISTER 1 ake1",
    "REGISTER 1 AKE-1",
    "REGISTER 1 {"A".repeat(33)}",
    "REGISTER {"i".repeat(65)} AKE1",
    "OPEN 1 AKE1 Ramp",
    "SCAN 1 1 AKE1",
    "SCAN 1 1 AKE1 S 1",
    "SCAN 1 1 AKE1 Sé",
    "CONFIRM 1 -1",
    "CANCEL 1 9223372036854775808",
  )
  expect parse(line) fails :bad_arguments
}
