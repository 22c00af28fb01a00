// How commands take turns. Readers share the lock on a store's folder, and a change holds it alone.
//
// Readers that keep overlapping would keep a change out forever. So a change that has to wait locks
// an empty file meanwhile, and new readers queue behind that. Only fairness depends on it.
import io
import ./manifests

const queue_name = "queue"

pub fn to_read(folder: io.Folder) -> io.Lock {
  claim never uses files except [io.Folder.exists, io.Folder.open, io.Folder.lock, io.File.lock]

  claim if succeeds { io.Folder.lock returned _ }

  if not folder.exists(queue_name) { return folder.lock(shared: true) }

  queue = folder.open(queue_name)
  queue.lock(shared: true)
  folder.lock(shared: true)
}

pub fn to_change(folder: io.Folder) -> io.Lock {
  claim never uses files except [
    io.Folder.exists,
    io.Folder.open_to_write,
    io.Folder.lock,
    io.File.lock,
  ]

  claim before io.Folder.open_to_write(_, name, _, _) { name == "queue" }
  claim before io.Folder.lock(_, _, shared) { not shared }
  claim if succeeds { io.Folder.lock returned _ }

  // A folder has no readers until it's a store, and has to stay empty to become one.
  if not folder.exists(manifests.file_name) { return folder.lock() }

  folder.lock(wait: 0s) catch io.Error { reason: :busy, .. } {
    queue = folder.open_to_write(queue_name, durable: false)
    queue.lock()
    folder.lock()
  }
}
