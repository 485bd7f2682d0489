// Keeps other runs from saving a file. A reservation lasts until it's dropped or the run ends.
import codec
import file_details
import io
import sha256
import unicode
import unix

pub type Reservation { lock: io.Lock }

// Fails with :busy if the file is already reserved, unless both reservations are shared. The file
// needn't exist, but its folder must.
pub fn Reservation.new(file: Path, shared: Bool = false) -> Reservation {
  folder = lock_folder(file)
  io.make_folders(folder, durable: false)
  Reservation { lock: io.lock(folder, 0s, shared) }
}

// Returns true if a save to either path would write the other, even if there's nothing there yet.
pub fn have_same_target(first: Path, second: Path) -> Bool { target_id(first) == target_id(second) }

// The file itself can't be locked, since each save replaces it. A lock beside it would need the
// right to edit any path, and one under $TMPDIR could differ between windows. It's a folder so that
// any user can lock it, and is never removed, or two runs could each lock their own.
fn lock_folder(file: Path) -> Path { "/tmp/seeder-{target_id(file)}.lock/" }

// Identifies the name that a save would write, however the path is spelled or linked.
fn target_id(file: Path) -> Text {
  target = file_details.resolve_link(file.any_links())
  name = target.name() else fail io.error(file, :is_folder)
  folder = match FileInfo.open_parent(target, :read) {
    :ok(opened) => file_details.metadata_of(opened)
    :failed(reason) => fail io.error(file, reason)
  }

  codec.hex(sha256.sha256(concat(["{folder.device}/{folder.inode}/", comparable(name.bytes)])))
}

// A Mac's disks usually take Major and major for one name.
fn comparable(name: [u8]) -> List<u8> {
  is_mac = Machine.system() is :ok(running) and running.name == "macOS"
  if is_mac { unicode.name_key(name.utf8_lossy()).into_bytes() } else { copy name }
}
