// The worker's folder. An upload is renamed from inbox/ to accepted/ before it's read, and stays
// there, so the maps can always be made again and there's no other state to save.
//
// What a worker has read and locked belongs to that folder, so it mustn't go on if another is put
// in its place. Each look, move and save checks for that first, and fails with `:replaced`. A
// failed look stops the worker, and its last save is then refused like any other.
import io

// `original` is what the path led to at first.
pub type Folder { top: Path, original: io.Stat? }

pub fn Folder.at(top: Path) -> Folder { Folder { top, original: io.stat(top) } }

// Why a worker's work on its folder failed.
pub type Failure = replaced | in_use | file(io.Error)

pub Failure is Shown {
  fn text(self) -> LogLine {
    match self {
      :replaced => "this worker's folder was replaced or moved"
      :in_use => "another worker is using this folder"
      :file(e) => "{e}"
    }
  }
}

// Fails if the path now leads to another folder, or to none.
pub fn Folder.check_in_place(self) {
  if (@original, io.stat(@top)) is (some(original), some(now)) and now.is_same_file(original) {
    return
  }

  fail Failure.replaced
}

// Does some work on the folder's files, and finds the cause if that fails. Once the folder is
// replaced, any call may fail before a check does.
pub fn Folder.attempt<R>(self, work: fn() -> R fails io.Error | Failure) -> R {
  work() catch io.Error(e) {
    @check_in_place() catch io.Error(_) {}  // If there's no telling, the first error stands.
    fail Failure.file(e)
  }
}

pub fn Folder.settings(self) -> Path { "{@top}/farm.json" }
fn Folder.inbox_path(self) -> Path { "{@top}/inbox" }
fn Folder.accepted_path(self) -> Path { "{@top}/accepted" }
pub fn Folder.in_inbox(self, name: Str) -> Path { "{@top}/inbox/{name}" }
pub fn Folder.in_accepted(self, name: Str) -> Path { "{@top}/accepted/{name}" }
pub fn Folder.in_maps(self, name: Str) -> Path { "{@top}/maps/{name}" }

// Makes the subfolders, and keeps other workers out until the result is dropped.
pub fn Folder.open(self) -> io.Lock {
  claim never uses files except [io.stat, io.lock, io.make_folders, io.sync]

  @attempt(() => {
    lock = io.lock("{@top}/", 0s)
    @check_in_place()
    for name in ["accepted", "inbox", "maps"] {
      io.make_folders("{@top}/{name}")
      io.sync("{@top}/{name}")  // The last run may have been killed in the middle of a rename.
    }

    lock
  }) catch :file(io.Error { reason: :busy, .. }) {
    fail Failure.in_use
  }
}

pub fn Folder.inbox(self) -> List<Text> { visible_names(@inbox_path()) }
pub fn Folder.accepted(self) -> List<Text> { visible_names(@accepted_path()) }

// Senders give a file a hidden name until it's complete.
fn visible_names(folder: Path) -> List<Text> {
  io.list_names(folder).filter(name => not name.starts_with("."))
}

// Moves an upload out of the inbox, and returns its new name. Returns none if it has been removed
// since it was listed, and fails if it has changed.
pub fn Folder.accept(self, upload: io.Entry) -> Text? {
  claim never uses files except [files.read, io.Folder.open_to_edit, io.Folder.rename_new]
  claim before io.Folder.rename_new(source, from, _, _, into) {
    from == upload.name
      and (any io.Folder.open_to_edit(path) returned opened {
        path == @inbox_path() and identical(opened, source)
      })
      and any io.Folder.open_to_edit(path) returned opened {
        path == @accepted_path() and into is some(target) and identical(opened, target)
      }
  }

  claim if succeeds and result is some(name) {
    any io.Folder.rename_new(_, _, to, _, _) returned _ { to == name }
  }

  stat = try io.stat_no_follow(@in_inbox(upload.name))
  if stat != upload.stat { fail io.error(@in_inbox(upload.name), :changed) }

  // By their paths, the two ends of a move could be in different jobs' folders.
  inbox = io.Folder.open_to_edit(@inbox_path())
  accepted = io.Folder.open_to_edit(@accepted_path())
  @check_in_place()

  // Machines may use a name again, and the earlier upload has to be kept.
  var stamp = Clock.now().ms()
  loop {
    name = "{stamp}-{kept_part(upload.name)}"
    inbox.rename_new(upload.name, name, into: accepted) catch e {
      if e.reason is :missing and not io.exists(@in_inbox(upload.name)) { return none }
      if e.reason is not :exists { fail e }
      stamp += 1
      continue
    }

    return name
  }
}

pub fn Folder.save_map(self, name: Str, contents: [u8]) {
  @check_in_place()
  io.save(@in_maps(name), contents)
}

// A name has to leave room for its stamp.
fn kept_part(name: Str) -> Str { name.last_bytes(200) }

// The names in the inbox that none of these accepted uploads can have come from.
pub fn not_among(in_inbox: [Text], accepted: [Text]) -> List<Text> {
  sources = Set.of(accepted.filter_map(name => name.cut('-').1.map(it => copy it)))
  in_inbox.filter(name => not sources.has(kept_part(name)))
}
