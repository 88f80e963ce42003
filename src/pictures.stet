// Draws a field's map as SVG, with north at the top.
import markup
import ./farm { Field }
import ./reports { Summary }
import ./shapes { Point, units_per_cell }
import ./surveys { Ground, Survey }

// Sizes are in pixels.
const page_width = 900.0
const margin = 30.0
const heading_height = 120.0
const map_size = page_width - 2.0 * margin

// The colors differ in lightness too, for readers who can't tell red from green.
table Layer | ground: Ground | color: Str | label: Str {
  unsown    | :unsown        | "#efe6d2"  | "Not sown"
  sown_once | :sown_once     | "#a3d18a"  | "Sown once"
  overlap   | :overlap       | "#1d4f91"  | "Twice or more"
  missed    | :missed        | "#e0301e"  | "Missed strips"
}

pub fn draw(field: Field, survey: Survey, summary: Summary) -> Text {
  grid = field.grid
  pixels_per_cell = map_size / F64(max(grid.columns, grid.rows))
  map_bottom = (heading_height + F64(grid.rows) * pixels_per_cell).ceil()
  height = map_bottom + 2.0 * margin

  var layers = List<Html>(), legend = List<Html>()
  for at, layer in Layer.all {
    layers.push("<path fill='{layer.color}' d='{cells_path(survey, layer.ground)}'/>\n")
    legend.push(legend_entry(layer, at, reports.square_meters(grid, survey.cells(layer.ground))))
  }

  outline = ([field.boundary] + field.obstacles).map(ring => ring_path(ring)).join("")
  page: Html = """
    <svg xmlns="http://www.w3.org/2000/svg" viewBox="0 0 {page_width} {height}" font-family="sans-serif" font-size="14">
    <rect width="100%" height="100%" fill="white"/>
    <text x="{margin}" y="42" font-size="24" font-weight="bold">{field.name}</text>
    <text x="{margin}" y="68">{summary.headline()}</text>
    {legend}
    <g transform="translate({margin} {heading_height}) scale({pixels_per_cell})">
    {layers}<path fill="none" stroke="#333" stroke-width="{1.5 / pixels_per_cell}" d="{outline}"/>
    </g>
    {scale_bar(pixels_per_cell / grid.cell_meters, map_bottom + margin)}
    </svg>

    """

  page.text()
}

fn cells_path(survey: Survey, ground: Ground) -> Text {
  var path = ""
  for runs in survey.rows {
    for run in runs {
      if run.ground == ground { path.add("M{run.from} {run.row}H{run.to}v1H{run.from}z") }
    }
  }

  path
}

fn ring_path(ring: [Point]) -> Text {
  cell = F64(units_per_cell)
  "M{ring.map(corner => "{F64(corner.x) / cell} {F64(corner.y) / cell}").join("L")}z"
}

fn legend_entry(layer: Layer, at: Int, area_m2: F64) -> Html {
  x = margin + F64(at) * map_size / F64(Layer.all.size)
  """
    <rect x="{x}" y="85" width="16" height="16" fill="{layer.color}" stroke="#333"/>
    <text x="{x + 22.0}" y="98">{layer.label}: {reports.hectares(area_m2)}</text>
    """
}

// The bar is the largest power of ten meters that fits in half of the map.
fn scale_bar(pixels_per_meter: F64, y: F64) -> Html {
  meters = 10.0.pow((map_size / 2.0 / pixels_per_meter).log10().floor())
  pixels = (meters * pixels_per_meter).round()
  """
    <rect x="{margin}" y="{y - 6.0}" width="{pixels}" height="4" fill="#333"/>
    <text x="{margin + pixels + 8.0}" y="{y}">{meters} m</text>
    """
}
