// Parses a line into a request. README.md lists them.
import ./names { ContainerNumber }

pub type Request = sign_in(token: Text) | query(Query) | command(Command)
pub type Query = holder(ContainerNumber)
pub type Command = register(ContainerNumber)

pub type ParseError = unknown_command | bad_arguments

pub fn parse(line: [u8]) -> Request {
  match line.utf8_lossy().words().list()[..] {
    ["AUTH", token] => :sign_in(token)
    ["REGISTER", container] => :command(:register(parse_container(container)))
    ["HOLDER", container] => :query(:holder(parse_container(container)))
    ["AUTH" | "REGISTER" | "HOLDER", ..] => fail ParseError.bad_arguments
    else => fail ParseError.unknown_command
  }
}

fn parse_container(word: Str) -> ContainerNumber {
  ContainerNumber.of(word) else fail ParseError.bad_arguments
}
