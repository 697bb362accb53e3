// Looks up a reader's delivery or find by its label.
part of state

// The reference of the reader's delivery, whether sent or waiting, or of their find.
spec fn State.reference_of(self, reader: Reader, label: Label) -> Reference? {
  match label {
    :delivery(number) => @deliveries.row((reader, number))?.article
    :find(number) => @finds.row((reader, number))?.article
  }
}

fn State.labeled(self, reader: Reader, label: Label) -> Reference? {
  claim result == @reference_of(reader, label)

  match label {
    :delivery(number) => @deliveries.get((reader, number))?.article
    :find(number) => @finds.get((reader, number))?.article
  }
}

spec fn State.can_read(self, reader: Reader, label: Label) -> Bool {
  match label {
    :delivery(number) => @mailboxes.row(reader) is some(mailbox) and 1 <= number <= mailbox.sent
    :find(number) => @finds.row((reader, number)) is not none
  }
}

// A delivery that's still waiting can't be seen, or it would arrive again when it's sent.
fn State.check_readable(self, reader: Reader, label: Label) {
  is_readable = match label {
    :delivery(number) => 1 <= number <= @mailbox(reader).sent
    :find(number) => @finds.has((reader, number))
  }

  if not is_readable { fail Rejection.missing }
}

// Whether it shows this reader's own delivery or find of that label, with its article's text.
spec fn State.is_letter_to(self, reader: Reader, letter: Letter) -> Bool {
  Letter { label, article, score, threshold, words, text } = letter
  @articles.row(article) is some(saved) and saved.text == text and match label {
    :delivery(number) => threshold is some(met)
      and @deliveries.row((reader, number)) == Delivery { article, score, threshold: met, words }
    :find(number) => threshold is none
      and @finds.row((reader, number)) == Find { article, score, words }
  }
}

pub fn State.reread(self, reader: Reader, label: Label) -> Letter {
  claim succeeds == @can_read(reader, label)
  claim if succeeds { result.label == label and @is_letter_to(reader, result) }

  @check_readable(reader, label)
  @letter(reader, label)
}

fn State.letter(self, reader: Reader, label: Label) -> Letter {
  match label {
    :delivery(number) => {
      delivery =
        @deliveries.get((reader, number)) else panic("deliveries are numbered with no gaps")
      text = @article(delivery.article).text
      Letter.of_delivery(number, delivery, text)
    }
    :find(number) => {
      find = @finds.get((reader, number)) else panic("a readable label has a row")
      text = @article(find.article).text
      Letter.of_find(number, find, text)
    }
  }
}
