fn profile_of(samples: [Str]) -> Profile { Profile(samples.map(sample => terms.of(sample))) }

test "a score is the average similarity to the samples" {
  expect profile_of(["fire"]).score(terms.of("fire")) == 1_000_000
  expect profile_of(["fire"]).score(terms.of("fire at the mill")) == 500_000
  expect profile_of(["fire", "flood"]).score(terms.of("fire")) == 500_000
  expect profile_of(["fire"]).score(terms.of("flood")) == 0
  expect profile_of(["fire"]).score(terms.of("...")) == 0
}

test "the strongest words are shared ones, and ties go alphabetically" {
  profile = profile_of(["mill fire smoke", "mill engine"])
  article = terms.of("smoke and fire at the mill")
  expect profile.strongest_words(article, 5) == ["mill", "fire", "smoke"]
  expect profile.strongest_words(article, 2) == ["mill", "fire"]
}

test "no score is over the perfect one" (sample: Text, article: Text) {
  expect profile_of([sample]).score(terms.of(article)) <= perfect_score
  expect profile_of([sample]).score(terms.of(sample)) <= perfect_score
}

test "a useful mark brings in new words, and a useless one counts against its words" {
  var profile = profile_of(["cholera", "cholera"])
  profile.mark(:delivery(1), terms.of("miasma"), :useful)
  expect profile.score(terms.of("miasma")) == 333_333

  profile.mark(:delivery(2), terms.of("tonic"), :useless)
  expect profile.score(terms.of("tonic")) == -333_333
  expect profile.score(terms.of("cholera")) == 666_666
  expect profile.strongest_words(terms.of("cholera tonic"), 5) == ["cholera"]
}

test "useless marks take away at most half of a lone sample's score" {
  var profile = profile_of(["cholera"])
  for number in 1..=100 {
    profile.mark(:delivery(number), terms.of("cholera"), :useless)
  }

  expect profile.score(terms.of("cholera")) == 500_000
}

test "useless marks can outweigh one sample among several" {
  var profile = profile_of(["cholera", "fire", "flood"])
  for number in 1..=2 {
    profile.mark(:delivery(number), terms.of("cholera"), :useless)
  }

  expect profile.score(terms.of("cholera")) == -166_667
  expect profile.score(terms.of("fire")) == 333_333
}

test "a mark on a corrected article is as if it had been made on the new text" {
  verdict = each(Verdict.all)
  scan = terms.of(each("cbolera at the docks", "* * *"))
  proof_read = terms.of(each("cholera at the docks, the docks", "..."))

  var unmarked = profile_of(["the cholera"])
  unmarked.mark(:delivery(1), terms.of("cbolera in town"), verdict)
  var early = copy unmarked, late = copy unmarked
  early.mark(:find(1), scan, verdict)
  late.mark(:find(1), proof_read, verdict)

  var corrected = early.corrected(:find(1), scan, proof_read)
  expect corrected == late
  corrected.unmark(:find(1), proof_read)
  expect corrected == unmarked
}

const delivered = ["fire at the mill", "the mill, the mill", "flood", "fire at the mill"]
const labels: List<Label> = [:delivery(1), :find(1), :delivery(2), :find(2)]

type Index = Int where 0 <= it < 4
type Step = mark(Index, Verdict) | unmark(Index)

test "after any marks and unmarks, a profile is what the remaining marks give" (steps: List<Step>) {
  var profile = profile_of(["the fire"]), remaining = List<Verdict?>.filled(delivered.size, none)
  for step in steps {
    match step {
      :mark(index, verdict) => {
        profile.mark(labels[index], terms.of(delivered[index]), verdict)
        remaining[index] = verdict
      }
      :unmark(index) => {
        profile.unmark(labels[index], terms.of(delivered[index]))
        remaining[index] = none
      }
    }

    var fresh = profile_of(["the fire"])
    for index, mark in remaining {
      if mark is some(verdict) {
        fresh.mark(labels[index], terms.of(delivered[index]), verdict)
      }
    }

    expect profile == fresh
  }
}
