import file_details
import system { FakeDisk }
import ./samples { drive, limits, upload_text }

with Fs, Disk, FileInfo, FileControl = FakeDisk.new()

fn pass(machine: Str) -> Text { upload_text(drive(machine, 0, (0.0, 0.0), (0.0, 3.0), 1)) }
fn read_farm() -> Job { read(Folder.at("farm"), limits) }
fn logged() -> List<Text> { Log.line.calls.map(call => "{call.args.s}") }

test "uploads are read from both folders, and one that's missing is empty" {
  folders_used = each(List<Text>(), ["accepted"], ["inbox"], ["accepted", "inbox"])
  io.make_folders("farm")
  for name in folders_used {
    Fs.write_file("farm/{name}/a", pass(name))
    Fs.write_file("farm/{name}/.partial", pass("hidden"))
  }

  job = read_farm()
  expect job.tracks.machines() == folders_used and job.is_whole and logged().is_empty()
  expect io.list_names("farm") == folders_used
}

test "skipped lines are logged in both folders, but only the inbox's leave the job short" {
  name = each("accepted", "inbox")
  Fs.write_file("farm/{name}/a", "junk\n".repeat(7) + pass("ann"))
  job = read_farm()
  expect job.tracks.machines() == ["ann"] and job.is_whole == (name == "accepted")
  expect logged().size == 6 and logged()[0].starts_with("{name}/a: skipped line 1: ")
  expect logged()[5] == "{name}/a: skipped 7 lines in all"
}

type Trouble = unreadable | being_written | folder | link | broken_link | pipe

test "whatever in the inbox can't be read is logged once, and holds up no other" {
  Fs.write_file("farm/inbox/.elsewhere", pass("ann"))
  Fs.write_file("farm/inbox/b", pass("bo"))
  var open_files = List<io.File>()
  trouble = each(Trouble.all)
  if trouble is :unreadable | :being_written { Fs.write_file("farm/inbox/a", pass("ann")) }
  match trouble {
    :unreadable => Fs.denied = ["farm/inbox/a"]
    :being_written => open_files.push(io.open_to_write("farm/inbox/a"))
    :folder => Fs.write_file("farm/inbox/a/upload", pass("ann"))
    :link => file_details.make_symlink(".elsewhere", "farm/inbox/a")
    :broken_link => file_details.make_symlink("nowhere", "farm/inbox/a")
    :pipe => file_details.make_pipe("farm/inbox/a", 0x180)
  }

  job = read_farm()
  expect job.tracks.machines() == ["bo"] and not job.is_whole
  expect logged().size == 1 and logged()[0].starts_with(`left in the inbox: "farm/inbox/a"`)
}

test "it fails if an accepted upload can't be read, or a folder can't be listed" {
  for name in ["accepted", "inbox"] { Fs.write_file("farm/{name}/a", pass("ann")) }
  Fs.denied = [each("farm/accepted/a", "farm/accepted", "farm/inbox")]
  expect read_farm() fails io.Error { reason: :denied, .. }
}

test "it fails on a folder, a broken link or a pipe in accepted/" {
  io.make_folders("farm/accepted")
  match each(0..3) {
    0 => io.make_folders("farm/accepted/a")
    1 => file_details.make_symlink("nowhere", "farm/accepted/a")
    else => file_details.make_pipe("farm/accepted/a", 0x180)
  }

  expect read_farm() fails io.Error { .. }
}
