// A result keeps its permissions from run to run. While it's away, an empty *stand-in* has them. A
// stand-in only counts if its result is missing, so it's never trusted while it's half made.
import file_details
import io

pub fn stand_in_name(name: Str) -> Text { "{name}.permissions" }

// Names the file that has the permissions of the result `name`, if any does.
pub fn holder(folder: io.Folder, name: Str) -> Text {
  if folder.stat(name) is none { stand_in_name(name) } else { name }
}

// Brings a file that was created to replace a result up to date with it. The result may have had a
// chmod since, and `create_new` doesn't say if the disk failed to set the mode.
pub fn update(folder: io.Folder, name: Str, file: io.File) {
  source = holder(folder, name)
  wanted = file_details.metadata_in(folder, source) else return
  found = file_details.metadata_of(file)
  if (found.mode, found.user, found.group) == (wanted.mode, wanted.user, wanted.group) { return }

  if copy_exactly(folder, source, file) { return }

  // This user may not read the result or use its group, so others only keep what they all had.
  common = wanted.mode & (wanted.mode >> 3) & 0o7
  file_details.set_metadata(file, mode: (wanted.mode & 0o700) | (found.mode & (common * 0o11)))
}

fn copy_exactly(folder: io.Folder, source: Str, file: io.File) -> Bool {
  opened = folder.open(source) catch io.Error { reason: :denied, .. } { return false }
  file_details.copy_permissions(opened, file)
}

// Removes a result, once its stand-in is on disk.
pub fn remove_result(folder: io.Folder, name: Str) {
  claim if succeeds { io.Folder.remove(_, name) returned _ }

  if folder.stat(name)?.kind == :file {
    folder.sync()  // A run may have been killed before it synced the result's name.
    remove_stand_in(folder, name)
    stand_in = folder.create_new(stand_in_name(name), replacing: name)
    update(folder, name, stand_in)
    stand_in.sync()
    folder.sync()
  }

  folder.remove(name)
}

// The result has to be on disk.
pub fn remove_stand_in(folder: io.Folder, name: Str) {
  folder.remove(stand_in_name(name), durable: false)
}
