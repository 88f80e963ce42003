import system { FakeDisk }
import ./samples { make_folder }

with Fs, Disk, FileInfo, FileControl = FakeDisk.new()

// Puts an upload in the inbox, and returns it as it's listed.
fn send(folder: Folder, text: Str) -> io.Entry {
  io.save(folder.in_inbox("a"), text)
  io.Entry { name: "a", stat: io.stat(folder.in_inbox("a")) else panic("it was just saved") }
}

test "an upload never takes the place of an earlier one, even if the clock was set back" {
  folder = make_folder()
  upload = send(folder, "new")
  now = Clock.now().ms()
  for stamp in now..now + 500 { Fs.files["farm/accepted/{stamp}-a"] = copy "old".bytes }

  name = folder.accept(upload) else panic("it's still there")
  expect name == "{now + 500}-a" and io.read_text(folder.in_accepted(name)) == "new"
  expect folder.accepted().size == 501 and folder.inbox().is_empty()
}

test "an upload that has changed since it was listed waits for the next look" {
  folder = make_folder()
  listed = send(folder, "half")
  whole = send(folder, "half, and the rest")
  expect folder.accept(listed) fails io.Error { reason: :changed, .. }
  expect folder.inbox() == ["a"]
  expect folder.accept(whole) is not none and folder.accept(whole) is none
  expect folder.accepted().size == 1
}
