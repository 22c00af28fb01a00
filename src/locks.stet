// How commands take turns. Readers share the lock on a store's folder, and a change holds it alone.
import io

pub fn to_read(folder: Path) -> io.Lock { io.Folder.open_to_read(folder).lock(shared: true) }

pub fn to_change(folder: Path) -> io.Lock { io.Folder.open_to_edit(folder).lock() }
