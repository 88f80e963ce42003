import system { FakeDisk }
import ./samples { position, upload_text }

with Fs, Disk, FileInfo, FileControl = FakeDisk.new()

fn piece_sizes(count: Size) -> List<Int> {
  sent = List.filled_by(count, n => Report { machine: "ann", position: position(n, 0.0, 0.0) })

  Fs.files["farm/accepted/a"] = upload_text(sent).into_bytes()

  var pieces = List<List<Report>>()
  expect read(Folder.at("farm"), "a", piece => pieces.push(piece))
  expect pieces.flatten() == sent
  pieces.map(piece => piece.size)
}

test "a long upload is passed on whole, in pieces" {
  expect piece_sizes(4001) == [2000, 2000, 1] and piece_sizes(130) == [130]
  expect piece_sizes(2000) == [2000] and piece_sizes(0).is_empty()
}
