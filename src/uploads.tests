import system { FakeDisk }
import ./samples { position, upload_text }

with Fs, Disk, FileInfo, FileControl = FakeDisk.new()

fn batch_sizes(count: Size, seconds_apart: Int) -> List<Int> {
  sent = List.filled_by(count, n => Report {
    machine: "ann",
    position: position(n * seconds_apart, 0.0, 0.0),
  })

  Fs.files["farm/accepted/a"] = upload_text(sent).into_bytes()

  var batches = List<List<Report>>()
  expect read(Folder.at("farm"), "a", batch => batches.push(batch))
  expect batches.flatten() == sent
  batches.map(batch => batch.size)
}

test "a long upload is passed on whole, in batches" {
  expect batch_sizes(4001, 1) == [2000, 2000, 1]
  expect batch_sizes(2000, 1) == [2000] and batch_sizes(0, 1).is_empty()
}

test "positions that are scattered in time make batches as large as any" {
  expect batch_sizes(130, 3600) == [130]
}
