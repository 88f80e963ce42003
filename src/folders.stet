// The worker's folder. An upload is renamed from inbox/ to accepted/ before it's read, and stays
// there, so the maps can always be made again and there's no other state to save.
import io

pub type Folder { top: Path }

pub fn Folder.at(top: Path) -> Folder { Folder { top } }

pub fn Folder.settings(self) -> Path { "{@top}/farm.json" }
pub fn Folder.in_inbox(self, name: Str) -> Path { "{@top}/inbox/{name}" }
pub fn Folder.in_accepted(self, name: Str) -> Path { "{@top}/accepted/{name}" }
pub fn Folder.in_maps(self, name: Str) -> Path { "{@top}/maps/{name}" }

// Makes the subfolders, and keeps other workers out until the result is dropped.
pub fn Folder.open(self) -> io.Lock {
  claim never uses files except [io.lock, io.make_folders, io.sync]

  lock = io.lock("{@top}/", 0s)
  for name in ["accepted", "inbox", "maps"] {
    io.make_folders("{@top}/{name}")
    io.sync("{@top}/{name}")  // The last run may have been killed in the middle of a rename.
  }

  lock
}

pub fn Folder.inbox(self) -> List<Text> { visible_names("{@top}/inbox") }
pub fn Folder.accepted(self) -> List<Text> { visible_names("{@top}/accepted") }

// Senders give a file a hidden name until it's complete.
fn visible_names(folder: Path) -> List<Text> {
  io.list_names(folder).filter(name => not name.starts_with("."))
}

// Moves an upload out of the inbox, and returns its new name. Returns none if it has been removed
// since it was listed, and fails if it has changed.
pub fn Folder.accept(self, upload: io.Entry) -> Text? {
  claim never uses files except [files.read, io.rename_new]
  claim before io.rename_new(from, to, _) {
    from == @in_inbox(upload.name) and any name: Text { to == @in_accepted(name) }
  }

  claim if succeeds and result is some(name) {
    any io.rename_new(from, to, _) returned _ {
      from == @in_inbox(upload.name) and to == @in_accepted(name)
    }
  }

  stat = try io.stat_no_follow(@in_inbox(upload.name))
  if stat != upload.stat { fail io.error(@in_inbox(upload.name), :changed) }

  // Machines may use a name again, and the earlier upload has to be kept.
  var stamp = Clock.now().ms()
  loop {
    name = "{stamp}-{kept_part(upload.name)}"
    io.rename_new(@in_inbox(upload.name), @in_accepted(name)) catch e {
      if e.reason is :missing and not io.exists(@in_inbox(upload.name)) { return none }
      if e.reason is not :exists { fail e }
      stamp += 1
      continue
    }

    return name
  }
}

// A name has to leave room for its stamp.
fn kept_part(name: Str) -> Str { name.last_bytes(200) }

// The names in the inbox that none of these accepted uploads can have come from.
pub fn not_among(in_inbox: [Text], accepted: [Text]) -> List<Text> {
  sources = Set.of(accepted.filter_map(name => name.cut('-').1.map(it => copy it)))
  in_inbox.filter(name => not sources.has(kept_part(name)))
}
