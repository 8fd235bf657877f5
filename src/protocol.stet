// Parses a line into a request. README.md lists them.
import ./names { ContainerNumber, RequestId }

pub type Request = sign_in(token: Text) | query(Query) | write(id: RequestId, command: Command)
pub type Query = holder(ContainerNumber)
pub type Command = register(ContainerNumber)

pub type ParseError = unknown_command | bad_arguments

pub fn parse(line: [u8]) -> Request {
  match line.utf8_lossy().words().list()[..] {
    ["AUTH", token] => :sign_in(token)
    ["REGISTER", id, container] => :write(parse_id(id), :register(parse_container(container)))
    ["HOLDER", container] => :query(:holder(parse_container(container)))
    ["AUTH" | "REGISTER" | "HOLDER", ..] => fail ParseError.bad_arguments
    else => fail ParseError.unknown_command
  }
}

fn parse_id(word: Str) -> RequestId { RequestId.of(word) else fail ParseError.bad_arguments }

fn parse_container(word: Str) -> ContainerNumber {
  ContainerNumber.of(word) else fail ParseError.bad_arguments
}
