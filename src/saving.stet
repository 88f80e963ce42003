// Saves the fields' maps.
import cores
import io
import json
import ./coverage { FieldMap }
import ./folders { Folder }
import ./pictures
import ./reports { Summary }
import ./surveys { Survey }

data Files { headline: Text, summary: Text, counts: Text, picture: Text }

fn render(map: FieldMap, missed_strip_meters: F64) -> Files {
  survey = Survey.of(map, missed_strip_meters)
  summary = Summary.of(map.field, survey)
  Files {
    headline: summary.headline(),
    summary: json.pretty(json.encode(summary)) + "\n",
    counts: reports.counts_file(map, survey),
    picture: pictures.draw(map.field, survey, summary),
  }
}

pub fn save(folder: Folder, map: FieldMap, missed_strip_meters: F64) {
  name = map.field.name
  files = cores.compute(() => Frozen.of(render(map, missed_strip_meters)))
    else fail io.error(folder.in_maps(name), :canceled)
  io.save(folder.in_maps("{name}.asc"), files.counts)
  io.save(folder.in_maps("{name}.svg"), files.picture)
  io.save(folder.in_maps("{name}.json"), files.summary)
  Console.print("{name}: {files.headline}")
}
