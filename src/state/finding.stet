// Keeps the results of a search as the reader's finds.
part of state

pub fn State.find_count(self, reader: Reader) -> Int { @finds.count_under(reader) }

// Whether everything but this reader's finds is as it was, including every threshold.
spec fn State.changed_only_finds(self, was: State, reader: Reader) -> Bool {
  identical(self, State { ..was, finds: @finds })
    and every other: Reader { other == reader or @has_same_finds(was, other) }
}

spec fn State.has_same_finds(self, was: State, reader: Reader) -> Bool {
  @finds.count_in(:under(reader)) == was.finds.count_in(:under(reader)) and every number: Number {
    @finds.row((reader, number)) == was.finds.row((reader, number))
  }
}

spec fn State.keeps_finds(self, was: State, reader: Reader) -> Bool {
  every number: Number {
    if was.finds.row((reader, number)) is some(find) { @finds.row((reader, number)) == find }
  }
}

// Whether these follow the reader's earlier finds, in order.
spec fn State.has_added_finds(self, was: State, reader: Reader, found: [Find]) -> Bool {
  earlier = was.finds.count_in(:under(reader))
  @finds.count_in(:under(reader)) == earlier + found.size and every number: Number {
    if earlier < number <= earlier + found.size {
      @finds.row((reader, number)) == found[number - earlier - 1]
    } else {
      @finds.row((reader, number)) == was.finds.row((reader, number))
    }
  }
}

// Gives the results of a search the reader's next numbers, and returns those.
pub fn State.add_finds(edit self, reader: Reader, found: [Find]) -> List<Number> {
  spec earlier = (old @finds).count_in(:under(reader))
  claim @changed_only_finds(old self, reader)
  claim if any find in found { (old self).has_had(reader, find.article) } {
    fails Rejection.busy and identical(self, old self)
  } else {
    succeeds
      and @has_added_finds(old self, reader, found)
      and result.size == found.size
      and every i in 0..result.size { result[i] == earlier + 1 + i }
  }

  claim @keeps_finds(old self, reader)
  claim if (old self).is_valid() { @is_valid() }

  // The search can't have seen an earlier look back whose save was still in doubt.
  var had = @articles_had(reader)
  if found.any(find => had.has(find.article)) { fail Rejection.busy }

  first = @find_count(reader) + 1
  for i, find in found {
    invariant @changed_only_finds(old self, reader) and @keeps_finds(old self, reader)
    invariant @has_added_finds(old self, reader, found[..i])
    invariant every article: Reference { had.has(article) == @has_had(reader, article) }
    invariant if (old self).is_valid() { @is_valid() }

    if not had.add(find.article) { panic("a search lists an article once") }
    @add_find(reader, first + i, find)
  }

  List.filled_by(found.size, i => first + i)
}

fn State.add_find(edit self, reader: Reader, number: Number, find: Find) {
  proved require number == @finds.count_in(:under(reader)) + 1
  proved require not @has_had(reader, find.article)
  claim @changed_only_finds(old self, reader)
  claim @finds.count_in(:under(reader)) == number
  claim (old @finds).row((reader, number)) is none and @finds.row((reader, number)) == find
  claim @finds.differs_only_at(old @finds, (reader, number))
  claim if (old self).is_valid() { @is_valid() }

  if not @articles.has(find.article) { panic("an article is never removed") }
  @finds.insert((reader, number), find)
}
