// Words the results for the operator. Each line ends with a newline.
import ./airspace { Area, Name }
import ./geometry { metre }
import ./packer { Packed, Reason, Refusal }
import ./safety { Limits }
import ./source { Source, format_metres }

pub fn restrictions(areas: [Area]) -> Text {
  if areas.is_empty() { return "no restrictions\n" }
  var text = ""
  for area in areas {
    heights = "{format_metres(area.heights.floor)} to {format_metres(area.heights.ceiling)} m"
    hours = area.hours.map(window => "{window}").join(" ")
    text.add("{area.name}: {heights}, {hours}\n")
  }

  text
}

pub fn summary(source: Source, limits: Limits, packed: Packed) -> Text {
  var text = "", total = i128(0)
  for i, original in source.areas {
    outline = packed.areas[i].outline
    added = geometry.double_area(outline) - geometry.double_area(original.outline)
    total += added
    corners = "{original.outline.size} to {outline.size} corners"
    text.add("{original.name}: {corners}, {square_metres(added)} added\n")
  }

  for intrusion in packed.intrusions {
    how = if intrusion.is_on_route { "is already on the route of" } else { "already reaches into" }
    text.add("warning: area \"{intrusion.area}\" {how} corridor \"{intrusion.corridor}\"\n")
  }

  areas = packed.areas.size.with_noun("area", "areas")
  text
    + "packed {areas} in {packed.bytes.size} of {limits.max_bytes} bytes, {square_metres(total)} added\n"
}

// Rounds up, so that no growth is shown as none.
fn square_metres(double_area: i128) -> Text {
  unit = 2 * metre * metre
  "{(double_area + unit - 1) / unit} m²"
}

pub fn refusal(limits: Limits, why: Refusal) -> Text {
  (heading, troubles) = match why {
    :unfit_areas(troubles) => (
      "these areas don't fit in {limits.max_corners} whole corners with every corridor kept open",
      troubles,
    )
    :too_large(bytes, troubles) =>
      ("the file won't go below {bytes} bytes, and the limit is {limits.max_bytes}", troubles)
  }

  var text = "nothing was written: {heading}\n"
  for trouble in troubles { text.add("  {trouble.area}: {explain(trouble.reason)}\n") }
  text
}

fn explain(reason: Reason) -> Text {
  match reason {
    :heights_close(corridors) => "rounding its heights would {harm(corridors)}"
    :outline_closes(corridors) => "rounding its outline would {harm(corridors)}"
    :stuck(corners, corridors) => "going below {corners} corners would {harm(corridors)}"
    :no_room(bytes) => "there's no room for its {bytes} bytes, even with every area a triangle"
  }
}

// Apart from corridors, only the range of coordinates can stop an outline from growing.
fn harm(corridors: [Name]) -> Text {
  if corridors.is_empty() { return "take it off the map" }
  "close " + corridors.map(name => "corridor \"{name}\"").join(" or ")
}
