// The built-in buggy parsers, each of which makes up an input that crashes it.
import random
import ../history { Verdict }
import ./config_parser
import ./csv_parser
import ./failure { Failure }
import ./json_parser

pub type Parser = json | csv | config

pub fn Parser.make_input(self, seed: u64) -> Text {
  var rng = random.new(seed)
  match self {
    :json => json_parser.make_input(edit rng)
    :csv => csv_parser.make_input(edit rng)
    :config => config_parser.make_input(edit rng)
  }
}

fn Parser.parse(self, text: [u8]) {
  match self {
    :json => json_parser.parse(text)
    :csv => csv_parser.parse(text)
    :config => config_parser.parse(text)
  }
}

// Returns the verdict, and what the parser said. Each has just one crash, so any is the same one.
pub fn Parser.judge(self, candidate: [u8]) -> (Verdict, Text) {
  @parse(candidate) catch failure {
    return match failure {
      Failure.crashed(message) => (:same_crash, message)
      Failure.rejected(message) => (:different_failure, message)
    }
  }

  (:pass, "parsed")
}
