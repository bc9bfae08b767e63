// Scratch files go in the results' folder, since the system's temporary one is often in memory.
import io

// Creates a private file with no name, which the system frees however the program ends. The
// library's `create_unnamed` takes a path, which may no longer lead to this folder.
pub fn create(folder: io.Folder) -> io.File {
  var number = Random.below(1 << 62)
  loop {
    name = "tmp-{number}"
    number += 1
    file = folder.create_new(name, none, mode: 0o600) catch io.Error { reason: :exists, .. } {
      continue
    }

    folder.remove(name, durable: false)
    return io.File.of(file.into_handle(), folder.name)
  }
}
