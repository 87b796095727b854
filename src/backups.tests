import file_details
import system { FakeDisk }

with Fs, Disk, FileInfo, FileControl = FakeDisk.new()

fn share(files: [(Str, Str)]) -> Backups {
  for (name, contents) in files { Fs.files["share/{name}"] = contents.bytes }
  Backups { top: "share" }
}

fn Backups.current(self, name: Str) -> Version {
  @look_up(name)?.version else panic("it's missing")
}

test "a backup is a visible file, at any depth in a controller's folder" {
  backups = share([
    ("mill/a", ""),
    ("mill/2027/b", ""),
    ("mill/.part", ""),
    (".snapshot/mill/a", ""),
    ("stray", ""),
  ])
  file_details.make_symlink("a", "share/mill/link")

  listing = backups.list()
  expect listing.files.keys() == ["mill/2027/b", "mill/a"]
  expect listing.warnings == [
    "ignoring mill/link, which isn't a regular file",
    "ignoring stray, which isn't in a controller's folder",
  ]
  expect backups.look_up("mill/a") == listing.files["mill/a"]
  expect backups.look_up(each("mill/.part", "stray", "mill/link", "mill/2027", "mill/x")) is none
  expect controller_of("mill/2027/b") == "mill"
}

test "a folder that can't be listed doesn't hide the others" {
  backups = share([("lathe/a", ""), ("mill/a", "")])
  Fs.denied = ["share/lathe"]
  expect backups.list().files.keys() == ["mill/a"]
  expect backups.list().warnings.size == 1
}

test "only a file that may have a trailer is read" {
  long = "G54 X=1\n%END" + "\n".repeat(each(0, tail_bytes - 2, tail_bytes * 2))
  backups = share([("mill/whole", long), ("mill/half", "G54 X=1\n")])
  expect backups.read("mill/whole", backups.current("mill/whole")) == long.bytes
  expect backups.read("mill/half", backups.current("mill/half")) is none
}

test "a long file is read whole, and one that's cut short anywhere near its end isn't read" {
  long = "G54 X=1\n".repeat(tail_bytes) + "%END"
  backups = share([("mill/whole", long), ("mill/cut", long[..long.size - each(1..20)])])
  expect backups.read("mill/whole", backups.current("mill/whole")) == long.bytes
  expect backups.read("mill/cut", backups.current("mill/cut")) is none
}

test "a file that has changed since it settled isn't read" {
  backups = share([("mill/a", "G54 X=1\n%END\n")])
  settled = backups.current("mill/a")
  io.save("share/mill/a", each("%END\n", "G54 X=1\n%END\nG55 X=2\n"))
  expect backups.read("mill/a", settled) fails io.Error { reason: :changed, .. }
}
