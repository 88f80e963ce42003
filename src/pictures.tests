import ./coverage { Coverage }
import ./samples { drive, plot }

fn picture_of(name: Str) -> Text {
  var settings = plot(8.0, 1.0)
  settings.fields[0].name = name
  var all = Coverage.new(settings)
  all.add(drive("ann", 0, (2.0, -2.0), (2.0, 4.0), 2) + drive("bo", 0, (5.0, -2.0), (5.0, 4.0), 2))
  survey = Survey.of(all.maps[0], 5.0)
  draw(settings.fields[0], survey, Summary.of(settings.fields[0], survey))
}

test "each kind of ground is drawn in its own color" {
  picture = picture_of("home")
  expect picture.contains("<path fill='#efe6d2' d=''/>")
  expect picture.contains("<path fill='#a3d18a' d='M0 0H3v1H0zM4 0H7v1H4z'/>")
  expect picture.contains("<path fill='#1d4f91' d='M3 0H4v1H3z'/>")
  expect picture.contains("<path fill='#e0301e' d='M7 0H8v1H7z'/>")
  expect picture.contains(`width="105" height="4"`) and picture.contains(">1 m<")
}

test "a field's name can't break the picture" {
  expect picture_of("Ann & <Bo>").contains(">Ann &amp; &lt;Bo&gt;<")
}
