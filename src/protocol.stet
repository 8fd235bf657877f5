// Parses a line into a request. README.md lists them.
import ./handover { Scan, Step }
import ./names { ContainerNumber, Crew, HandoverId, RequestId, SealNumber }
import ./seals { ResealReason }

pub const max_line_size = 1_024
pub const max_token_size = max_line_size - "AUTH ".size

pub type Request = sign_in(token: Text) | query(Query) | write(id: RequestId, command: Command)

pub type Query =
  | holder(ContainerNumber)
  | status(HandoverId)
  | history(container: ContainerNumber, before: HandoverId?)
  | seals(container: ContainerNumber, before: Int?)
  | trace(seal: SealNumber, before: HandoverId?)

pub type Command =
  | register(ContainerNumber)
  | open(container: ContainerNumber, receiver: Crew)
  | step(handover: HandoverId, step: Step)
  | reseal(container: ContainerNumber, seal: SealNumber, reason: ResealReason)

pub type ParseError = unknown_command | bad_arguments

pub fn parse(line: [u8]) -> Request {
  match line.utf8_lossy().words().list()[..] {
    ["AUTH", token] => :sign_in(token)
    ["REGISTER", id, container] => :write(parse_id(id), :register(parse_container(container)))
    ["OPEN", id, container, receiver] =>
      :write(parse_id(id), :open(parse_container(container), parse_crew(receiver)))
    ["SCAN", id, number, container, seal] => {
      scan = Scan { container: parse_container(container), seal: parse_seal(seal) }
      :write(parse_id(id), :step(parse_handover(number), :scan(scan)))
    }
    ["CONFIRM", id, number] => :write(parse_id(id), :step(parse_handover(number), :confirm))
    ["CANCEL", id, number] => :write(parse_id(id), :step(parse_handover(number), :cancel))
    ["RESEAL", id, container, seal, reason] => {
      command = Command.reseal(parse_container(container), parse_seal(seal), parse_reason(reason))
      :write(parse_id(id), command)
    }
    ["HOLDER", container] => :query(:holder(parse_container(container)))
    ["STATUS", number] => :query(:status(parse_handover(number)))
    ["HISTORY", container] => :query(:history(parse_container(container), none))
    ["HISTORY", container, before] =>
      :query(:history(parse_container(container), parse_handover(before)))
    ["SEALS", container] => :query(:seals(parse_container(container), none))
    ["SEALS", container, before] => :query(:seals(parse_container(container), parse_number(before)))
    ["TRACE", seal] => :query(:trace(parse_seal(seal), none))
    ["TRACE", seal, before] => :query(:trace(parse_seal(seal), parse_handover(before)))
    [word, ..] if is_command(word) => fail ParseError.bad_arguments
    else => fail ParseError.unknown_command
  }
}

fn is_command(word: Str) -> Bool {
  word is "AUTH" | "REGISTER" | "OPEN" | "SCAN" | "CONFIRM" | "CANCEL" | "RESEAL" | "HOLDER"
    | "STATUS" | "HISTORY" | "SEALS" | "TRACE"
}

fn parse_id(word: Str) -> RequestId { RequestId.of(word) else fail ParseError.bad_arguments }
fn parse_crew(word: Str) -> Crew { Crew.of(word) else fail ParseError.bad_arguments }
fn parse_seal(word: Str) -> SealNumber { SealNumber.of(word) else fail ParseError.bad_arguments }

fn parse_container(word: Str) -> ContainerNumber {
  ContainerNumber.of(word) else fail ParseError.bad_arguments
}

fn parse_reason(word: Str) -> ResealReason {
  ResealReason.from_name(word) else fail ParseError.bad_arguments
}

fn parse_handover(word: Str) -> HandoverId { HandoverId(parse_number(word)) }
fn parse_number(word: Str) -> Int { word.parse_digits(10) else fail ParseError.bad_arguments }
