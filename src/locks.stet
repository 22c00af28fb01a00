// How commands take turns. Readers share the lock on a store's folder, and a change holds it alone.
//
// A change that has to wait also takes a place in the queue, which is an empty file that it keeps
// locked until its turn comes. A reader first waits for each place to be free. Each change has its
// own place, so it never has to wait for one, and no reader that comes later can miss it.
import io
import ./manifests

// The places are made in order from 1, and are never removed. A copy that's made of hard links
// shares their files, so each folder uses only those that are named for it.
fn place_name(inode: Int, number: Int) -> Text { "queue-{inode}-{number}" }

fn inode_of(folder: io.Folder) -> Int { folder.stat()?.inode else fail folder.error("", :missing) }

pub fn to_read(folder: io.Folder) -> io.Lock {
  claim never uses files except [
    io.Folder.stat,
    io.Folder.exists,
    io.Folder.open,
    io.Folder.lock,
    io.File.lock,
  ]

  claim if succeeds { io.Folder.lock returned _ }

  inode = inode_of(folder)
  var number = 1
  while folder.exists(place_name(inode, number)) {
    folder.open(place_name(inode, number)).lock(shared: true)  // This is let go at once.
    number += 1
  }

  folder.lock(shared: true)
}

// Returns the first place that's free, which is held until it's dropped.
fn take_place(folder: io.Folder) -> io.File {
  inode = inode_of(folder)
  var number = 0
  loop {
    number += 1
    place = folder.open_to_write(place_name(inode, number), durable: false)
    place.lock(wait: 0s) catch io.Error { reason: :busy, .. } { continue }
    return place
  }
}

pub fn to_change(folder: io.Folder) -> io.Lock {
  claim never uses files except [
    io.Folder.stat,
    io.Folder.exists,
    io.Folder.open_to_write,
    io.Folder.lock,
    io.File.lock,
  ]

  claim before io.Folder.open_to_write(_, name, _, _) { name.starts_with("queue-") }
  claim before io.Folder.lock(_, _, shared) { not shared }
  claim if succeeds { io.Folder.lock returned _ }

  // A folder has no readers until it's a store, and has to stay empty to become one.
  if not folder.exists(manifests.file_name) { return folder.lock() }

  folder.lock(wait: 0s) catch io.Error { reason: :busy, .. } {
    _place = take_place(folder)
    folder.lock()
  }
}
