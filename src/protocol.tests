expect parse("SCAN r-1 7 AKE12345BA 00/x")
  == :write("r-1", :step(HandoverId(7), :scan(Scan { container: "AKE12345BA", seal: "00/x" })))

expect parse(each("", "holder AKE1", "GET / HTTP/1.1")) fails :unknown_command

test "a malformed argument is refused" {
  line: Text = each(
    "REGISTER AKE1",
    "REGISTER 1 ake1",
    "REGISTER 1 AKE-1",
    "REGISTER 1 {"A".repeat(33)}",
    "REGISTER {"i".repeat(65)} AKE1",
    "OPEN 1 AKE1 Ramp",
    "SCAN 1 1 AKE1",
    "SCAN 1 1 AKE1 S 1",
    "SCAN 1 1 AKE1 Sé",
    "SCAN 1 1 AKE1 {"S".repeat(65)}",
    "CONFIRM 1 -1",
    "CANCEL 1 9223372036854775808",
    "RESEAL 1 AKE1 S1",
    "RESEAL 1 AKE1 S1 transfer",
    "RESEAL 1 AKE1 S1 Packed",
    "RESEAL 1 AKE1 Sé packed",
    "RESEAL 1 AKE1 {"S".repeat(65)} packed",
    "SEALS",
    "SEALS ake1",
    "SEALS AKE1 -1",
    "SEALS AKE1 2 1",
    "TRACE",
    "TRACE Sé",
    "TRACE {"S".repeat(65)}",
    "TRACE S1 x",
    "TRACE S1 -1",
    "TRACE S1 9223372036854775808",
    "TRACE S1 2 1",
  )
  expect parse(line) fails :bad_arguments
}

test "a write that's spelled as README.md says is read back exactly" (
  id: RequestId,
  command: Command,
) {
  line = match command {
    :register(container) => "REGISTER {id} {container}"
    :open(container, receiver) => "OPEN {id} {container} {receiver}"
    :step(number, :scan(scan)) => "SCAN {id} {number} {scan.container} {scan.seal}"
    :step(number, :confirm) => "CONFIRM {id} {number}"
    :step(number, :cancel) => "CANCEL {id} {number}"
    :reseal(container, seal, reason) => "RESEAL {id} {container} {seal} {reason.name}"
  }

  if command is :step(number, _) and Int(number) < 0 {
    expect parse(line) fails :bad_arguments
  } else {
    expect parse(line) == :write(id, command)
  }
}

// If parsing tidied a seal or an ID, two that differ could be taken for the same.
test "a seal and an ID keep their case, their leading zeros and their last character" {
  word: Text = each("s1", "S1", "001", "S-1", "{"S".repeat(63)}1")
  expect parse("SCAN {word} 1 AKE1 {word}")
    == :write(word, :step(HandoverId(1), :scan(Scan { container: "AKE1", seal: word })))
  expect parse("RESEAL {word} AKE1 {word} packed") == :write(word, :reseal("AKE1", word, :packed))
  expect parse("TRACE {word} 7") == :query(:trace(word, HandoverId(7)))
}
