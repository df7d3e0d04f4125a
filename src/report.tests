import ./packer { Trouble }

test "a refusal gives each area a line, with all the corridors in its way" {
  troubles: List<Trouble> = [
    Trouble { area: "Low", reason: :heights_close(["A"]) },
    Trouble { area: "Close", reason: :outline_closes(["A", "B"]) },
    Trouble { area: "All", reason: :stuck(4, []) },
  ]

  expect refusal(Limits { max_corners: 3 }, :unfit_areas(troubles)) == """
    nothing was written: these areas don't fit in 3 whole corners with every corridor kept open
      Low: rounding its heights would close corridor "A"
      Close: rounding its outline would close corridor "A" or corridor "B"
      All: going below 4 corners would take it off the map

    """
}

test "a refusal over heights names the margin, if there is one" {
  troubles: List<Trouble> = [Trouble { area: "Low", reason: :heights_close(["A"]) }]
  expect refusal(Limits { height_margin: 12_500 }, :unfit_areas(troubles)).lines()[1]
    == `  Low: adding the 12.5 m height margin and rounding its heights would close corridor "A"`
}
