// Decides which pair each accepted entry covers.
import ./entries { Entry, Wording }

pub data AcceptedFile { name: Text, entries: List<Entry> }

pub fn no_file() -> AcceptedFile { AcceptedFile { name: "", entries: [] } }

// `crowd` is the number of pairs that fit the entry, if there were too many.
pub data Unused { entry: Entry, crowd: Int? }

// For each pair, `taken` has the position of the entry that accepts it.
pub type Acceptance {
  pub readonly file: AcceptedFile,
  pub readonly taken: List<Int?>,
  pub readonly unused: List<Unused>,
}

pub fn Acceptance.reason_for(self, pair: Int) -> Str? { @file.entries[try @taken[pair]].reason }

spec fn count_of(wording: Wording?, wordings: [Wording?]) -> Int {
  wordings.count(other => other == wording)
}

spec fn offers_in(file: AcceptedFile) -> [Wording?] {
  file.entries.map(entry => some(entry.wording))
}

// A pair that has no problem has no wording here.
pub fn decide(pairs: [Wording?], file: AcceptedFile) -> Acceptance {
  claim result.file == file and result.taken.size == pairs.size

  // An entry only accepts a pair that says just what it says, and never a second one.
  claim every at, taken in result.taken {
    if taken is some(place) {
      0 <= place < file.entries.size and pairs[at] == file.entries[place].wording
    }
  }

  claim every later, taken in result.taken {
    every earlier in 0..later { taken is none or result.taken[earlier] != taken }
  }

  // Like pairs are accepted just if there are enough entries for them all, first with first.
  claim every at, pair in pairs {
    (result.taken[at] is not none) == (count_of(pair, pairs) <= count_of(pair, offers_in(file)))
  }

  claim every at, taken in result.taken {
    if taken is some(place) {
      count_of(pairs[at], pairs[..at]) == count_of(pairs[at], offers_in(file)[..place])
    }
  }

  offers = file.entries.map(entry => some(entry.wording))
  (pair_places, entry_places) = (places_of(pairs), places_of(offers))

  var taken = List<Int?>(), seen = Map<Wording?, Int>()
  for at, pair in pairs {
    invariant every wording: Wording? {
      (seen.get(wording) else 0) == count_of(wording, pairs[..at])
    }

    invariant every done, one in taken {
      if one is some(place) {
        0 <= place < offers.size
          and offers[place] == pairs[done]
          and count_of(pairs[done], offers[..place]) < count_of(pairs[done], pairs[..at])
      }
    }

    rank = seen.get(pair) else 0
    seen[pair] = rank + 1
    if entry_places.get(pair) is some(own) and pair_places[pair].size <= own.size {
      taken.push(own[rank])
    } else {
      taken.push(none)
    }
  }

  used = Set.of(taken)
  var unused = List<Unused>()
  for at, entry in file.entries {
    if used.has(at) { continue }

    fitting = pair_places.get(offers[at])?.size else 0
    crowd = if fitting > entry_places[offers[at]].size { some(fitting) } else { none }
    unused.push(Unused { entry, crowd })
  }

  Acceptance { file, taken, unused }
}

fn places_of(wordings: [Wording?]) -> Map<Wording?, List<Int>> {
  claim every wording: Wording? {
    (result.get(wording)?.size else 0) == count_of(wording, wordings)
  }

  claim every wording, places in result {
    every rank, place in places {
      0 <= place < wordings.size
        and wordings[place] == wording
        and count_of(wording, wordings[..place]) == rank
    }
  }

  var places = Map<Wording?, List<Int>>()
  for at, wording in wordings { places.get_or_insert(wording, []).push(at) }

  places
}
