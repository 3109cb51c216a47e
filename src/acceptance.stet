// Decides which pair each accepted entry covers.
import ./entries { Entry, Wording }

pub data AcceptedFile { name: Text, entries: List<Entry> }

pub fn no_file() -> AcceptedFile { AcceptedFile { name: "", entries: [] } }

// `crowd` is the number of pairs that fit the entry, if there were too many.
pub data Unused { entry: Entry, crowd: Int? }

// For each pair, `taken` has the position of the entry that accepts it.
pub type Acceptance {
  pub readonly file: AcceptedFile,
  pub readonly taken: List<Int?>,
  pub readonly unused: List<Unused>,
}

pub fn Acceptance.reason_for(self, pair: Int) -> Str? { @file.entries[try @taken[pair]].reason }

// A pair that has no problem has no wording here.
pub fn decide(pairs: [Wording?], file: AcceptedFile) -> Acceptance {
  offers = file.entries.map(entry => some(entry.wording))
  (pair_places, entry_places) = (places_of(pairs), places_of(offers))

  var taken: List<Int?> = List.filled(pairs.size, none)
  for wording, places in pair_places {
    own = entry_places.get(wording) else continue
    if places.size > own.size { continue }

    for rank, place in places { taken[place] = own[rank] }
  }

  used = Set.of(taken)
  var unused = List<Unused>()
  for at, entry in file.entries {
    if used.has(at) { continue }

    fitting = pair_places.get(offers[at])?.size else 0
    crowd = if fitting > entry_places[offers[at]].size { some(fitting) } else { none }
    unused.push(Unused { entry, crowd })
  }

  Acceptance { file, taken, unused }
}

fn places_of(wordings: [Wording?]) -> Map<Wording?, List<Int>> {
  var places = Map<Wording?, List<Int>>()
  for at, wording in wordings { places.get_or_insert(wording, []).push(at) }

  places
}
