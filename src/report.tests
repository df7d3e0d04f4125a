import ./packer { Trouble }

test "a refusal gives each area a line, with all the corridors in its way" {
  troubles: List<Trouble> = [
    Trouble { area: "Low", reason: :heights_close(["A"]) },
    Trouble { area: "Close", reason: :outline_closes(["A", "B"]) },
    Trouble { area: "All", reason: :stuck(4, []) },
  ]

  expect refusal(Aircraft { max_corners: 3 }, :unfit_areas(troubles)) == """
    nothing was written: no way was found to pack these areas with every corridor kept open
      Low: rounding its heights would close corridor "A"
      Close: no way was found to round its outline that wouldn't close corridor "A" or corridor "B"
      All: no way was found to go below 4 corners that wouldn't take it off the map

    """
}

test "a refusal over heights names the margin, if there is one" {
  troubles: List<Trouble> = [Trouble { area: "Low", reason: :heights_close(["A"]) }]
  expect refusal(Aircraft { height_margin: 12_500 }, :unfit_areas(troubles)).lines()[1]
    == `  Low: adding the 12.5 m height margin and rounding its heights would close corridor "A"`
}

// Heights are worked out exactly, but outlines come from a search that can miss one that fits.
test "a refusal doesn't blame the limits for an area, or call a failed search a fact" (
  aircraft: Aircraft,
  trouble: Trouble,
) {
  [heading, line] =
    refusal(aircraft, :unfit_areas([trouble])).lines() else panic("it has two lines")
  expect heading == refusal(Aircraft {}, :unfit_areas([])).trim_end()
  expect line.starts_with("  {trouble.area}: no way was found to ")
    == (trouble.reason is :outline_closes(_) | :stuck(_, _))
}
