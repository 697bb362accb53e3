// Parses the lines that clients send. README.md describes the protocol.
import ./article { Clipping, Reference }
import ./rejection { Rejection }

pub const max_sign_in_size = 1_024
pub const max_line_size = "PUBLISH ".size + article.max_reference_size + 1 + article.max_text_size

pub type SignIn = publisher(token: Text)
pub type PublisherRequest = publish(Reference, Clipping)

pub fn parse_sign_in(line: [u8]) -> SignIn {
  match split_command(line) {
    ("PUBLISHER", token) => :publisher(token)
    else => fail Rejection.denied
  }
}

pub fn parse_publisher_request(line: [u8]) -> PublisherRequest {
  match split_command(line) {
    ("PUBLISH", arguments) => {
      (reference, text) = first_word(arguments)
      :publish(valid(Reference.of(reference)), valid(Clipping.of(text)))
    }
    else => fail Rejection.unknown
  }
}

fn split_command(line: [u8]) -> (Str, Str) { first_word(valid(line.utf8())) }

// Returns the first word, and all that follows its space.
fn first_word(text: Str) -> (Str, Str) {
  (word, rest) = text.cut(' ')
  (word, rest else "")
}

fn valid<T>(take argument: T?) -> T { argument else fail Rejection.bad }
