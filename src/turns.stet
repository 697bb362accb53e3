// Lets each reader have one look back at a time. It isn't saved, since none outlasts a restart.
import ./state { Reader }

pub shared port Turns = Searchers { begin, end }

// A turn ends when this is dropped, even if a panic or a limit ends the connection.
pub unique type Turn { reader: Reader } cleanup Turns.end(reader)

pub type Searchers { readers: Set<Reader> = Set() }

pub fn Searchers.new() -> Searchers { Searchers {} }

// Returns none if the reader already has a turn.
fn Searchers.begin(edit self, reader: Reader) -> Turn? {
  if @readers.add(reader) { Turn { reader } } else { none }
}

fn Searchers.end(edit self, reader: Reader) { @readers.swap_remove(reader) }
