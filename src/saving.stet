// Saves the maps of the fields that have changed.
import cores
import io
import json
import ./coverage { FieldMap }
import ./folders { Failure, Folder }
import ./pictures
import ./reports { Summary }
import ./surveys { Survey }

pub type Saver { folder: Folder, missed_strip_meters: F64, saved_revisions: Map<Text, Int> = Map() }

data Files { headline: Text, summary: Text, counts: Text, picture: Text }

fn render(map: FieldMap, missed_strip_meters: F64) -> Files {
  survey = Survey.of(map, missed_strip_meters)
  summary = Summary.of(map.field, survey)
  Files {
    headline: summary.headline(),
    summary: json.pretty(json.encode(summary)) + "\n",
    counts: reports.counts_file(map, survey),
    picture: pictures.draw(map.field, survey, summary),
  }
}

pub fn Saver.new(folder: Folder, missed_strip_meters: F64) -> Saver {
  Saver { folder, missed_strip_meters }
}

// If one field can't be saved, it still tries the others before it fails.
pub fn Saver.save_changed(edit self, maps: [FieldMap]) {
  claim never uses files except [io.stat, io.save]
  claim before io.save(path, _, _) {
    any name: Text { path == (old self).folder.in_maps(name) }
  }

  var failure: Failure? = none
  for map in maps {
    if @saved_revisions.get(map.field.name) == map.revision { continue }
    @folder.attempt(() => @save(map)) catch e {
      if e is :replaced { fail e }  // None of the others could be saved either.
      failure = e
      continue
    }

    @saved_revisions[map.field.name] = map.revision
  }

  if failure is some(e) { fail e }
}

fn Saver.save(self, map: FieldMap) {
  name = map.field.name
  meters = @missed_strip_meters

  // A helper thread does this, so that the drawing can go on.
  files = cores.compute(() => Frozen.of(render(map, meters)))
    else fail io.error(@folder.in_maps(name), :canceled)
  @folder.save_map("{name}.asc", files.counts)
  @folder.save_map("{name}.svg", files.picture)
  @folder.save_map("{name}.json", files.summary)
  Console.print("{name}: {files.headline}")
}
