// Parses the lines that clients send. README.md describes the protocol.
import ./article { Clipping, Reference }
import ./commands { Change, Query }
import ./finds { Count, Search }
import ./label { Label }
import ./pace { Wanted }
import ./profile { Verdict }
import ./rejection { Rejection }

pub const max_sign_in_size = 1_024

// CORRECT is as long a word as PUBLISH.
pub const max_line_size = "PUBLISH ".size + article.max_reference_size + 1 + article.max_text_size

pub type Role = publisher | reader
pub type PublisherCommand = publish | correct
pub data PublisherRequest { command: PublisherCommand, reference: Reference, text: Clipping }

pub type ReaderRequest =
  | sample(Clipping)
  | subscribe(Wanted)
  | follow
  | look_back(Search)
  | change(Change)
  | query(Query)

// Returns the role that the client asks for, and its token.
pub fn parse_sign_in(line: [u8]) -> (Role, Str)? {
  match first_word(try line.utf8()) {
    ("PUBLISHER", token) => (:publisher, token)
    ("READER", token) => (:reader, token)
    else => none
  }
}

pub fn parse_publisher_request(line: [u8]) -> PublisherRequest {
  (word, arguments) = split_command(line)
  command: PublisherCommand = match word {
    "PUBLISH" => :publish
    "CORRECT" => :correct
    else => fail Rejection.unknown
  }

  (reference, text) = first_word(arguments)
  PublisherRequest {
    command,
    reference: valid(Reference.of(reference)),
    text: valid(Clipping.of(text)),
  }
}

pub fn parse_reader_request(line: [u8]) -> ReaderRequest {
  match split_command(line) {
    ("SAMPLE", text) => :sample(valid(Clipping.of(text)))
    ("SUBSCRIBE", wanted) => :subscribe(parse_wanted(wanted))
    ("WANT", wanted) => :change(:want(parse_wanted(wanted)))
    ("UNSUBSCRIBE", "") => :change(:unsubscribe)
    ("STATUS", "") => :query(:status)
    ("FOLLOW", "") => :follow
    ("LOOKBACK", arguments) => :look_back(parse_search(arguments))
    ("FINDS", "") => :query(:finds)
    ("READ", label) => :query(:reread(parse_label(label)))
    ("MARK", arguments) => {
      (label, verdict) = first_word(arguments)
      :change(:mark(parse_label(label), valid(Verdict.from_name(verdict))))
    }
    ("UNMARK", label) => :change(:unmark(parse_label(label)))
    ("MARKS", "") => :query(:marks)
    ("PROFILE", "") => :query(:profile)
    else => fail Rejection.unknown
  }
}

fn parse_search(arguments: Str) -> Search {
  (number, rest) = arguments.cut(' ')
  count = valid(Count.of(parse_number(number)))
  prefix = rest else return Search { count }
  Search { count, prefix: valid(Reference.of(prefix)) }
}

fn parse_label(word: Str) -> Label {
  match word.strip_prefix("f") {
    some(number) => :find(parse_number(number))
    none => :delivery(parse_number(word))
  }
}

fn parse_wanted(word: Str) -> Wanted { valid(Wanted.of(parse_number(word))) }

fn parse_number(word: Str) -> Int { valid(Int.of(valid(word.parse_digits(10)))) }

fn split_command(line: [u8]) -> (Str, Str) { first_word(valid(line.utf8())) }

// Returns the first word, and all that follows its space.
fn first_word(text: Str) -> (Str, Str) {
  (word, rest) = text.cut(' ')
  (word, rest else "")
}

fn valid<T>(take argument: T?) -> T { argument else fail Rejection.bad }
