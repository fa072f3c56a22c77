// The latest report on each file, and the search for those that a sweep found with some checksum.
//
// Every book may have the same blank page, and a search for that mustn't have to pass all that
// earlier sweeps reported. Indexing each report by its sweep would see to that, but a sweep that
// moves every key takes twice as long. So up to `max_few` of a location's reports with one
// checksum, which is nearly all reports, are indexed without their sweep, and a search goes through
// those. Only the rest are indexed by their sweep.
import server/store
import ./names { Checksum, FileName }
import ./protocol { FileReport }

const max_few = 16

// A scanner's latest report on a file. It has no checksum if the file couldn't be read.
pub type Sighting {
  pub checksum: Checksum?,
  pub sweep: Size,
  pub at: Moment,

  // Which index it's in. The default has to be false, since reports that were saved before this
  // field are read with it. Any number of those may have one checksum, and all would be in `few`.
  is_among_few: Bool = false,
}

// An earlier build chose the index by a field `is_common`. Listing it here lets the store skip it
// in the reports that that build saved.
pub Sighting is store.Row { removed = ["is_common"] }

// A report that has a checksum is in one of these, by its location and that checksum.
pub data FileIndexes { few: store.Index<(Text, Text)>, by_sweep: store.Index<(Text, Text, Int)> }

pub FileIndexes is store.Indexes<(Text, Text), Sighting> {
  fn add_keys(edit self, key: (Text, Text), sighting: Sighting) {
    checksum = sighting.checksum else return
    if sighting.is_among_few {
      @few.add((key.0, checksum))
    } else {
      @by_sweep.add((key.0, checksum, sighting.sweep))
    }
  }
}

// By location and name.
pub type Sightings = store.Table<(Text, Text), Sighting, store.InMemory, FileIndexes>

// Returns the row for a report at a location, given the one that it replaces. If that was among the
// few with the same checksum, this takes its place, so that no key moves.
pub fn new_row(
  files: Sightings,
  location: Str,
  report: FileReport,
  at: Moment,
  earlier: Sighting?,
) -> Sighting {
  is_among_few = report.checksum is some(checksum)
    and ((earlier is some(seen) and seen.is_among_few and seen.checksum == report.checksum)
      or files.count_by(it => it.few, (location, checksum)) < max_few)
  Sighting { checksum: report.checksum, sweep: report.sweep, at, is_among_few }
}

pub spec fn was_found(
  files: Sightings,
  location: Str,
  name: Str,
  checksum: Str,
  sweep: Int,
) -> Bool {
  files.row((location, name)) is some(seen)
    and seen.sweep == sweep
    and seen.checksum is some(found)
    and found == checksum
}

// Whether a sweep found this checksum under any name.
pub fn has_found(files: Sightings, location: Str, checksum: Str, sweep: Int) -> Bool {
  claim result == any name: Text { was_found(files, location, name, checksum, sweep) }

  for _ in files.all_with_key(it => it.by_sweep, (location, checksum, sweep)) { return true }

  for row in files.all_with_key(it => it.few, (location, checksum)) {
    if row.value().sweep == sweep { return true }
  }

  false
}

// Returns the names under which a sweep found this checksum, in order.
pub fn names_found_with(
  files: Sightings,
  location: Str,
  checksum: Str,
  sweep: Int,
) -> List<FileName> {
  claim every name in result { was_found(files, location, name, checksum, sweep) }
  claim every name: Text {
    if was_found(files, location, name, checksum, sweep) {
      any one in result { one == name }
    }
  }

  var keys = files.all_with_key(it => it.by_sweep, (location, checksum, sweep)).keys()
  prove every key in keys {
    key.0 == location and was_found(files, location, key.1, checksum, sweep)
  }

  keys.append(files.all_with_key(it => it.few, (location, checksum)).keys())
  prove every key in keys {
    key.0 == location
      and files.row(key) is some(seen)
      and seen.checksum is some(sum)
      and sum == checksum
  }

  prove every name: Text {
    if was_found(files, location, name, checksum, sweep) { keys.has((location, name)) }
  }

  found = keys.filter(key => files.get(key)?.sweep == some(sweep))
  prove every key in found { was_found(files, location, key.1, checksum, sweep) }
  prove every name: Text {
    if was_found(files, location, name, checksum, sweep) { found.has((location, name)) }
  }

  unsorted = found.map(key => FileName(key.1))
  prove every name: Text {
    if was_found(files, location, name, checksum, sweep) {
      any one in unsorted { one == name }
    }
  }

  unsorted.sorted()
}
