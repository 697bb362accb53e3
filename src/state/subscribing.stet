// Starts, changes, shows and ends a reader's subscription.
part of state

const words_per_summary = 20

spec fn State.is_subscribed(self, reader: Reader) -> Bool { @profiles.row(reader) is not none }

// Whether everything but this reader's profile and pace is as it was.
spec fn State.changed_only_subscription(self, was: State, reader: Reader) -> Bool {
  identical(self, State { ..was, profiles: @profiles, paces: @paces }) and every other: Reader {
    other == reader
      or (identical(@profiles.row(other), was.profiles.row(other))
        and @paces.row(other) == was.paces.row(other))
  }
}

pub fn State.subscribe(edit self, reader: Reader, profile: Profile, wanted: Wanted) {
  claim @changed_only_subscription(old self, reader)
  claim if (old self).is_subscribed(reader) {
    fails Rejection.subscribed
  } else if not profile.is_within_quota() {
    fails Rejection.full
  } else {
    succeeds
      and identical(@profiles.row(reader), some(profile))
      and @paces.row(reader) == Pace(wanted)
  }

  if @profiles.has(reader) { fail Rejection.subscribed }
  if not profile.is_within_quota() { fail Rejection.full }
  @profiles.put(reader, profile)
  @paces.put(reader, Pace(wanted))
}

pub fn State.unsubscribe(edit self, reader: Reader) {
  claim @changed_only_subscription(old self, reader)
  claim succeeds == (old self).is_subscribed(reader)
  claim if succeeds { not @is_subscribed(reader) and @paces.row(reader) is none }

  if not @profiles.has(reader) { fail Rejection.unsubscribed }
  @profiles.remove(reader)
  @paces.remove(reader)
}

pub fn State.set_wanted(edit self, reader: Reader, wanted: Wanted) {
  claim @changed_only_subscription(old self, reader)
  claim identical(@profiles, old @profiles)
  claim if (old @paces).row(reader) is some(earlier) {
    succeeds
      and @paces.row(reader) is some(later)
      and later.wanted == wanted
      and later.threshold == earlier.threshold
  } else {
    fails Rejection.unsubscribed
  }

  if not @paces.update(reader, pace => { pace.wanted = wanted }) { fail Rejection.unsubscribed }
}

pub fn State.pace(self, reader: Reader) -> Pace {
  @paces.get(reader) else fail Rejection.unsubscribed
}

pub fn State.profile(self, reader: Reader) -> Profile {
  @profiles.get(reader) else fail Rejection.unsubscribed
}

pub fn State.top_words(self, reader: Reader) -> List<(Text, F64)> {
  claim if @profiles.row(reader) is some(own) {
    counts = own.liked_words().map(word => @exact_count(word))
    succeeds and identical(result, own.top_words(20, counts, @articles.count_in(:all)))
  } else {
    fails Rejection.unsubscribed
  }

  profile = @profile(reader)
  profile.top_words(words_per_summary, @counts_with(profile.liked_words()), @articles.size())
}
