// Words the results for the operator. Each line ends with a newline.
import ./airspace { Area, Name, format_time, minutes_per_day }
import ./blocks { Block }
import ./checker { Verdict }
import ./flights { Flight }
import ./geometry { metre }
import ./packer { Packed, Reason, Refusal }
import ./safety { Aircraft }
import ./source { Source, format_metres }

pub fn restrictions(areas: [Area]) -> Text {
  if areas.is_empty() { return "no restrictions\n" }
  var text = ""
  for area in areas {
    heights = "{format_metres(area.heights.floor)} to {format_metres(area.heights.ceiling)} m"
    hours = area.hours.map(window => "{window}").join(" ")
    text.add("{area.name}: {heights}, {hours}\n")
  }

  text
}

pub fn verdicts(flights: [Flight], all: [Verdict]) -> Text {
  var text = "", blocked = 0
  for i, flight in flights {
    match all[i] {
      :clear => text.add("{flight.name}: clear\n")
      :blocked(blocks, next) => {
        blocked += 1
        text.add("{flight.name}: blocked\n")
        for block in blocks { text.add("  {describe_block(flight, block)}\n") }
        text.add(match next {
          some(minute) => "  next clear departure: {format_time(minute)}\n"
          none => "  no departure is clear\n"
        })
      }
    }
  }

  noun = if flights.size == 1 { "flight" } else { "flights" }
  text + "checked {flights.size} {noun}: {blocked} blocked\n"
}

fn describe_block(flight: Flight, block: Block) -> Text {
  minute = (flight.depart + block.time / 60) % minutes_per_day
  "{block.area} at {format_time(minute)}:{(block.time % 60).zero_pad(2)}, on leg {block.leg + 1}"
}

pub fn summary(source: Source, aircraft: Aircraft, packed: Packed) -> Text {
  var text = "", total = i128(0)
  for i, original in source.areas {
    outline = packed.areas[i].outline
    added = geometry.double_area(outline) - geometry.double_area(original.outline)
    total += added
    corners = "{original.outline.size} to {outline.size} corners"
    text.add("{original.name}: {corners}, {square_metres(added)} added\n")
  }

  for intrusion in packed.intrusions {
    how = if intrusion.is_on_route { "is already on the route of" } else { "already reaches into" }
    text.add("warning: area \"{intrusion.area}\" {how} corridor \"{intrusion.corridor}\"\n")
  }

  areas = packed.areas.size.with_noun("area", "areas")
  text
    + "packed {areas} in {packed.bytes.size} of {aircraft.max_bytes} bytes, {square_metres(total)} added\n"
}

// Rounds up, so that no growth is shown as none.
fn square_metres(double_area: i128) -> Text {
  unit = 2 * metre * metre
  "{(double_area + unit - 1) / unit} m²"
}

pub fn refusal(aircraft: Aircraft, why: Refusal) -> Text {
  heading = match why {
    :unfit_areas(_) => "no way was found to pack these areas with every corridor kept open"
    :too_large(bytes, _) =>
      "the file won't go below {bytes} bytes, and the limit is {aircraft.max_bytes}"
  }

  var text = "nothing was written: {heading}\n"
  for trouble in why.troubles() {
    text.add("  {trouble.area}: {explain(trouble.reason, aircraft)}\n")
  }

  text
}

fn explain(reason: Reason, aircraft: Aircraft) -> Text {
  match reason {
    :heights_close(corridors) if aircraft.height_margin > 0 => {
      metres = format_metres(aircraft.height_margin)
      "adding the {metres} m height margin and rounding its heights would {harm(corridors)}"
    }
    :heights_close(corridors) => "rounding its heights would {harm(corridors)}"
    :outline_closes(corridors) =>
      "no way was found to round its outline that wouldn't {harm(corridors)}"
    :stuck(corners, corridors) =>
      "no way was found to go below {corners} corners that wouldn't {harm(corridors)}"
    :no_room(bytes) => "there's no room for its {bytes} bytes, even with every area a triangle"
  }
}

// Apart from corridors, only the range of coordinates can stop an outline from growing.
fn harm(corridors: [Name]) -> Text {
  if corridors.is_empty() { return "take it off the map" }
  "close " + corridors.map(name => "corridor \"{name}\"").join(" or ")
}
