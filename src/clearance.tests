import random
import ./shapes { random_area, random_corridor }

test "a clearance's quick answers are those of the plain rule" (seed: u32) {
  var rng = random.new(seed)
  reach = each(10_000, 100_000)
  widest = each(reach / 20, reach)
  areas = List.filled_by(2, i => random_area(edit rng, "A{i}", reach))
  all = List.filled_by(rng.below(each(6, 40)), i => Corridor {
    ..random_corridor(edit rng, "C{i}", reach),
    width: rng.below(widest + 1),
  })

  clearance = Clearance.of(all, areas)
  for area in areas {
    new = Area { ..random_area(edit rng, area.name, reach), hours: area.hours }
    changed = each(new, Area { ..new, heights: area.heights })
    expect clearance.closed_by(changed.outline, changed)
      == all.filter(corridor => not corridor.allows(area, changed)).map(corridor => corridor.name)
  }

  expect clearance.intrusions()
    == all.flat_map(
      corridor => areas
        .filter(area => corridor.touches(area) and share_a_minute(corridor.hours, area.hours))
        .map(area => Intrusion {
          area: area.name,
          corridor: corridor.name,
          is_on_route: Corridor { ..corridor, width: 0 }.touches(area),
        })
    )
}

test "a clearance allows all of the leeway, and no more" {
  area = shapes.area("A", shapes.rectangle(0, 10, 9, 19))
  clearance = Clearance.of([shapes.corridor("C", [(-90, 0), (90, 0)], each(20, 500))], [area])
  expect clearance.closed_by([Point { x: 0, y: 8000 }] + area.outline[1..], area) == []
  expect clearance.closed_by([Point { x: 0, y: 7999 }] + area.outline[1..], area) == ["C"]
}
