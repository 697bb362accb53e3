// Hands a reader's waiting deliveries to their follower, and counts them as sent.
part of state

const letters_per_batch = 8  // One save covers this many, and each may hold a whole page.

pub fn State.mailbox(self, reader: Reader) -> Mailbox { @mailboxes.get(reader) else Mailbox() }

// Whether everything but this reader's mailbox is as it was, and so is their count of matches.
spec fn State.changed_only_sending(self, was: State, reader: Reader) -> Bool {
  identical(self, State { ..was, mailboxes: @mailboxes })
    and @mailboxes.differs_only_at(was.mailboxes, reader)
    and @mailbox(reader).matched == was.mailbox(reader).matched
}

// Makes the caller the reader's only follower. Also returns how many deliveries were sent before.
pub fn State.follow(edit self, reader: Reader) -> (Follower, Int) {
  spec earlier = (old self).mailbox(reader)
  claim @changed_only_sending(old self, reader)
  claim @mailbox(reader).sent == earlier.sent and result.1 == earlier.sent
  claim @mailbox(reader).follower == result.0 and result.0 == earlier.follower + 1

  var mailbox = @mailbox(reader)
  follower = mailbox.follow()
  @mailboxes.put(reader, mailbox)
  (follower, mailbox.sent)
}

// Counts the next few deliveries as sent, and returns them. Returns none if there's a newer
// follower.
pub fn State.take_unsent(edit self, reader: Reader, follower: Follower) -> List<Letter>? {
  spec earlier = (old self).mailbox(reader)
  claim @changed_only_sending(old self, reader) and @mailbox(reader).follower == earlier.follower
  claim (result is none) == (follower != earlier.follower)

  // It returns exactly the deliveries that the count of those sent moves past.
  claim if result is some(letters) {
    letters.size == min(earlier.matched - earlier.sent, letters_per_batch)
      and @mailbox(reader).sent == earlier.sent + letters.size
      and every i in 0..letters.size {
        letters[i].label == :delivery(earlier.sent + 1 + i) and @is_letter_to(reader, letters[i])
      }
  } else {
    identical(self, old self)
  }

  // So a follower never waits while a delivery does.
  claim if result is some(letters) and earlier.sent < earlier.matched { not letters.is_empty() }

  var mailbox = @mailbox(reader)
  if mailbox.follower != follower { return none }
  numbers = mailbox.take_unsent(letters_per_batch)
  @mailboxes.put(reader, mailbox)
  numbers.map(number => @letter(reader, :delivery(number)))
}
