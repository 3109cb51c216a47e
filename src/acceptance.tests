// With so few, several pairs often fit the same entries. Two of them differ only in a problem.
table Topic | quote: Str | problem: Str {
  mains     | "120 V"    | "voltage"
  plug      | "120 V"    | "code"
  gauge     | "AWG 14"   | "code"
}

fn Topic.wording(self) -> Wording { Wording { quotes: [@quote], problems: [@problem] } }

// Each entry's line is its position.
fn decide_on(pairs: [Topic?], accepted: [Topic]) -> Acceptance {
  var listed = List<Entry>()
  for line, topic in accepted {
    listed.push(Entry { wording: topic.wording(), line, reason: "reason {line}" })
  }

  decide(pairs.map(pair => pair.map(topic => topic.wording())), AcceptedFile {
    name: "ok.txt",
    entries: listed,
  })
}

fn Acceptance.leftovers(self) -> List<(Int, Int?)> {
  @unused.map(one => (one.entry.line, one.crowd))
}

test "pairs take the entries that fit them in order" {
  result = decide_on([:mains, none, :gauge, :mains, :plug], [:gauge, :mains, :mains, :mains])
  expect result.taken == [1, none, 0, 2, none]
  expect result.reason_for(3) == "reason 2" and result.reason_for(4) is none
  expect result.leftovers() == [(3, none)]
}

test "no pair is accepted if more fit than there are entries" {
  result = decide_on([:mains, :mains, :gauge, :mains], [:mains, :plug, :gauge, :mains])
  expect result.taken == [none, none, 2, none]
  expect result.leftovers() == [(0, 3), (1, none), (3, 3)]
}

test "it agrees with crossing entries off a list" (pairs: List<Topic?>, accepted: List<Topic>) {
  var free = accepted.map(topic => some(topic)), taken = List<Int?>()
  for pair in pairs {
    is_clear = pairs.count(other => other == pair) <= accepted.count(topic => topic == pair)
    place = if pair is not none and is_clear { free.find(pair) } else { none }
    if place is some(at) { free[at] = none }
    taken.push(place)
  }

  var leftovers = List<(Int, Int?)>()
  for at, topic in free {
    if topic is none { continue }

    fitting = pairs.count(pair => pair == topic)
    leftovers.push((at, if fitting > accepted.count(one => one == topic) { fitting } else { none }))
  }

  result = decide_on(pairs, accepted)
  expect result.taken == taken
  expect result.leftovers() == leftovers
}
