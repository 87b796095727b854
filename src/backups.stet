// The shared folder, which has a subfolder for each controller. Others fill it, so no link in it is
// followed. It's opened afresh for each call, in case the share has been mounted again.
import bytes { Bytes }
import file_details
import io
import system { FileTime }
import unix
import ./offsets
import ./settling { Version }

const tail_bytes = 4096

// A backup's name is its path below the top, such as mill-3/night.txt.
pub data Backups { top: Path }

// `touched` is the file system's own date for the file's last change of any kind. It shows that a
// controller with no clock has saved again, even if the size is the same.
pub data Sighting { version: Version, touched: FileTime }

fn Sighting.of(file: unix.Metadata) -> Sighting {
  Sighting { version: Version { size: file.size, modified: file.modified }, touched: file.changed }
}

pub data Listing {
  files: Map<Text, Sighting> = Map(),
  warnings: List<Text> = [],
  // Whether something couldn't be looked at, so that there may be more files.
  is_partial: Bool = false,
}

// A backup as the watcher found it, which lasts even if the controller then saves over the file.
pub data Snapshot {
  name: Text,
  version: Version,
  contents: Contents,
  // When the watcher saw it being saved, if it did. That tells two saves of the same file apart.
  seen_saved_at: Moment? = none,
}

pub type Contents = bytes(List<u8>) | unreadable(reason: Text)

pub Snapshot is Bytes { is_saved = true }

pub spec fn Snapshot.may_be_finished(self) -> Bool {
  if @contents is :bytes(contents) { offsets.ends_with_trailer(contents) } else { true }
}

// Copying tools give a file a hidden name until it's complete, and file servers hide snapshots.
pub fn is_hidden(name: Str) -> Bool { name.starts_with(".") or name.contains("/.") }

fn is_backup_name(name: Str) -> Bool { name.contains("/") and not is_hidden(name) }

pub fn controller_of(name: Str) -> Str { name.cut('/').0 }

// Adds a file, or all that's below a folder. `io.walk` won't do, since it gives up on a whole
// folder for one entry that it can't look up, such as one controller's stale mount.
fn Listing.add_tree(edit self, top: io.Folder, root: Str) {
  var names: List<Text> = [root]
  while names.pop() is some(name) {
    if is_hidden(name) { continue }
    {
      found = file_details.metadata_in(top, name) else continue
      match found.kind {
        :folder => for entry in reverse top.list_names(name) { names.push("{name}/{entry}") }
        :file if is_backup_name(name) => @files[name] = Sighting.of(found)
        :file => @warnings.push("ignoring {name}, which isn't in a controller's folder")
        else => @warnings.push("ignoring {name}, which isn't a regular file")
      }
    } catch e {
      if e.reason is :canceled { fail e }
      if e.reason is :missing { continue }
      @warnings.push("can't look at {name}: {e.reason}")
      @is_partial = true
    }
  }
}

pub fn Backups.list(self) -> Listing {
  // Trouble below the top is only a warning.
  claim if fails {
    io.Folder.open_to_read failed _
      or io.Folder.list_names(_, "") failed _
      or Listing.add_tree failed io.Error { reason: :canceled, .. }
  }

  var listing = Listing {}
  top = io.Folder.open_to_read(@top)
  for name in top.list_names() { listing.add_tree(top, name) }
  listing
}

pub fn Backups.list_folder(self, controller: Str) -> Listing {
  var listing = Listing {}
  listing.add_tree(io.Folder.open_to_read(@top), controller)
  listing
}

// Returns the controllers that have a folder. A name that can't be looked up may be a stale mount.
pub fn Backups.controllers(self) -> List<Text> {
  top = io.Folder.open_to_read(@top)
  top.list_names().filter(name => not is_hidden(name) and may_be_folder(top, name))
}

fn may_be_folder(top: io.Folder, name: Str) -> Bool {
  found = file_details.metadata_in(top, name) catch _ { return true }
  found?.kind is some(:folder)
}

// Returns none if there's no backup of that name.
pub fn Backups.look_up(self, name: Str) -> Sighting? {
  if not is_backup_name(name) { return none }
  found = try file_details.metadata_in(io.Folder.open_to_read(@top), name)
  if found.kind is :file { Sighting.of(found) } else { none }
}

// Returns none if the file's end shows that it has no trailer, so that a stray disk image isn't
// read into memory. Such a file isn't looked at again until it changes.
fn read_if_finished(file: io.File, size: Int) -> List<u8>? {
  claim never uses files except [files.read]
  claim every contents: List<u8> {
    if succeeds and io.holds(file.name, contents) and contents.size == size {
      if result is some(bytes) {
        bytes == contents
      } else {
        not offsets.ends_with_trailer(contents)
      }
    }
  }

  tail_size = min(size, tail_bytes)
  tail = file.read_exact(size - tail_size, tail_size) else fail file.error(:changed)
  if not offsets.may_end_file(tail) { return none }
  if size > offsets.max_file_bytes { fail file.error(:too_large) }
  file.read_exact(0, size) else fail file.error(:changed)
}

// Reads a backup, and fails with :changed if it's no longer at this version.
fn Backups.read(self, name: Str, version: Version) -> List<u8>? {
  claim if succeeds {
    last read_if_finished(_, version.size) returned found and result == found
  }

  claim after read_if_finished(_, _) returned _ { io.File.stat called }
  claim if succeeds {
    last io.File.stat(_) returned stat
      and stat.size == version.size
      and stat.modified == version.modified
  }

  file = io.Folder.open_to_read(@top).open(name)
  contents = read_if_finished(file, version.size)
  if Version.of(file.stat()) != version { fail file.error(:changed) }
  contents
}

// Returns none if the backup has no trailer. It fails if the backup may still be being written,
// unless that has been waited for long enough.
pub fn Backups.snapshot(
  self,
  name: Str,
  version: Version,
  seen_saved_at: Moment?,
  can_wait: Bool = true,
) -> Snapshot? {
  claim if fails io.Error { reason, .. } { can_wait or reason is :canceled }
  claim if succeeds {
    match result {
      some(taken) => taken.name == name and taken.version == version and match taken.contents {
        :bytes(contents) => any Backups.read(_, _, _) returned read { read == contents }
        :unreadable(_) => Backups.read failed _
      }
      none => Backups.read(_, name, version) returned none
    }
  }

  // No file is read into memory without a limit.
  claim before io.File.read_exact(_, _, size) { size <= 16 << 20 }
  claim never uses files except [
    io.Folder.open_to_read,
    io.Folder.open,
    io.File.stat,
    io.File.read_exact,
  ]

  found = @read(name, version) catch e {
    // A share refuses a file as busy while its writer has it open.
    if e.reason is :canceled or (can_wait and e.reason is :changed | :missing | :busy) { fail e }
    return Snapshot { name, version, contents: :unreadable("{e.reason}"), seen_saved_at }
  }

  Snapshot { name, version, contents: :bytes(try found), seen_saved_at }
}
