// Which works have a file by some name at a location. Parts' names aren't stored, so that moving a
// folder changes one row, and they're found by their folder and their path.
part of state

pub spec fn State.has_main_at(self, id: Str, location: Str, name: Str) -> Bool {
  @works.row(id) is some(work)
    and any replica in work.copies { replica.location == location and replica.name == name }
}

pub spec fn State.has_part_at(self, id: Str, location: Str, name: Str) -> Bool {
  any folder: Text {
    any path: FileName {
      folders.is_joined(name, folder, path) and @has_part_in(id, location, folder, path)
    }
  }
}

spec fn State.has_part_in(self, id: Str, location: Str, folder: Str, path: FileName) -> Bool {
  @parts.row((id, path)) is not none
    and @works.row(id) is some(work)
    and work.has_parts_in(location, folder)
}

pub spec fn State.has_file_at(self, id: Str, location: Str, name: Str) -> Bool {
  @has_main_at(id, location, name) or @has_part_at(id, location, name)
}

// Whether some work's file goes by this name.
pub fn State.is_claimed(self, location: Str, name: Str) -> Bool {
  claim result == any id: Text { @has_file_at(id, location, name) }

  @works.count_by(it => it.file, (location, name)) > 0
    or @first_with_part_at(location, name, except: none) is not none
}

// Whether the work `other` has another file by the name that this one has in a copy of `id`. Within
// a copy, one of the two has to be the main file, since no two parts have one path.
pub spec fn State.is_sharer(
  self,
  other: Str,
  id: Str,
  replica: Replica,
  file: DepositedFile,
) -> Bool {
  name = replica.name_of(file)
  if other != id { return @has_file_at(other, replica.location, name) }
  name == replica.name and any path: FileName {
    folders.is_joined(name, folders.folder_of(name), path) and @parts.row((id, path)) is not none
  }
}

pub spec fn State.is_name_shared(self, id: Str, replica: Replica, file: DepositedFile) -> Bool {
  any other: Text { @is_sharer(other, id, replica, file) }
}

pub spec fn State.is_first_sharer(
  self,
  first: Str,
  id: Str,
  replica: Replica,
  file: DepositedFile,
) -> Bool {
  @is_sharer(first, id, replica, file) and every other: Text {
    if @is_sharer(other, id, replica, file) { first <= other }
  }
}

// Returns the first work, which may be `id` itself, that has another file by this one's name. That
// happens when a main file is renamed over another file, or takes its parts into another's folder.
pub fn State.first_sharer(self, id: Str, replica: Replica, file: DepositedFile) -> Text? {
  claim (result is not none) == @is_name_shared(id, replica, file)
  claim if result is some(first) { @is_first_sharer(first, id, replica, file) }

  name = replica.name_of(file)
  other = @first_other_holder(id, replica.location, name)
  is_shared_within = name == replica.name
    and FileName.of(name[folders.folder_of(name).size..]) is some(path)
    and @parts.has((id, path))
  if is_shared_within { first_of(Text(id), other) } else { other }
}

// Returns the first work, besides `id`, that has a file by this name.
pub fn State.first_other_holder(self, id: Str, location: Str, name: Str) -> Text? {
  claim if result is some(first) { first != id and @has_file_at(first, location, name) }
  claim every other: Text {
    if other != id and @has_file_at(other, location, name) {
      result is some(first) and first <= other
    }
  }

  with_part = @first_with_part_at(location, name, except: id)
  for row in @works.all_with_key(it => it.file, (location, name)) {
    if row.key() != id { return first_of(row.key(), with_part) }
  }

  with_part
}

// Any of the name's slashes may be the end of the part's folder.
fn State.first_with_part_at(self, location: Str, name: Str, except: Str?) -> Text? {
  claim if result is some(first) {
    not is_named(first, except) and @has_part_at(first, location, name)
  }

  claim every id: Text {
    if not is_named(id, except) and @has_part_at(id, location, name) {
      result is some(first) and first <= id
    }
  }

  if @parts.size() == 0 { return none }
  var found = if FileName.of(name) is some(path) {
    @first_with_part_in(location, "", path, except)
  } else {
    none
  }

  for at, byte in name.bytes {
    invariant every id: Text {
      every folder: Text {
        every path: FileName {
          if folder.size <= at
              and folders.is_joined(name, folder, path)
              and not is_named(id, except)
              and @has_part_in(id, location, folder, path) {
            found is some(first) and first <= id
          }
        }
      }
    }

    if byte != '/' { continue }
    path = FileName.of(name[at + 1..]) else continue
    found = first_of(found, @first_with_part_in(location, name[..at + 1], path, except))
  }

  found
}

// Many books may be in one folder, and many may have one path, so this goes through the fewer.
fn State.first_with_part_in(
  self,
  location: Str,
  folder: Str,
  path: FileName,
  except: Str?,
) -> Text? {
  claim if result is some(first) {
    not is_named(first, except) and @has_part_in(first, location, folder, path)
  }

  claim every id: Text {
    if not is_named(id, except) and @has_part_in(id, location, folder, path) {
      result is some(first) and first <= id
    }
  }

  in_folder = @works.count_by(it => it.folder, (location, folder))
  if in_folder == 0 { return none }
  if in_folder <= @parts.count_by(it => it.path, path_key(path)) {
    for row in @works.all_with_key(it => it.folder, (location, folder)) {
      id = row.key()
      if not is_named(id, except) and @parts.has((id, path)) { return id }
    }
  } else {
    for row in @parts.all_with_key(it => it.path, path_key(path)) {
      (id, theirs) = row.key()
      if theirs != path or is_named(id, except) { continue }
      if @works.get(id) is some(work) and work.has_parts_in(location, folder) { return id }
    }
  }

  none
}

fn is_named(id: Str, name: Str?) -> Bool { name is some(given) and given == id }

fn first_of(take one: Text?, take other: Text?) -> Text? {
  if one is some(a) and other is some(b) and b < a { other } else { one else other }
}
