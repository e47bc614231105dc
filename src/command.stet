// Reads the words of a request as a command.
import ./refusal { Refusal }

pub type Command = | status

pub fn parse(words: [Str]) -> Command fails Refusal {
  match words {
    ["status"] => :status
    else => fail :bad_command
  }
}
