import random
import ./airspace { share_a_minute }
import ./corridors { Corridor }
import ./shapes { clearance_of, random_area, random_corridor }

test "a clearance's quick answers are those of the plain rule" (seed: u32) {
  var rng = random.new(seed)
  reach = each(10_000, 100_000)
  widest = each(reach / 20, reach)
  areas = List.filled_by(2, i => random_area(edit rng, "A{i}", reach))
  all = List.filled_by(rng.below(each(6, 40)), i => Corridor {
    ..random_corridor(edit rng, "C{i}", reach),
    width: rng.below(widest + 1),
  })

  map = Frozen.of(CorridorMap.of(all))
  for area in areas {
    new = Area { ..random_area(edit rng, area.name, reach), hours: area.hours }
    changed = each(new, Area { ..new, heights: area.heights })
    expect Clearance(map, area, changed.heights).closed_by(changed.outline)
      == all.filter(corridor => not corridor.allows(area, changed)).map(corridor => corridor.name)
  }

  expect intrusions(areas.map(area => Clearance(map, area, area.heights)))
    == all.flat_map(
      corridor => areas
        .filter(area => corridor.touches(area) and share_a_minute(corridor.hours, area.hours))
        .map(area => Intrusion {
          area: area.name,
          corridor: corridor.name,
          is_on_route: Corridor { ..corridor, width: 0 }.touches(area),
        })
    )
}

test "a clearance allows all of the leeway, and no more" {
  area = shapes.area("A", shapes.rectangle(0, 10, 9, 19))
  clearance = clearance_of(area, [shapes.corridor("C", [(-90, 0), (90, 0)], each(20, 500))])
  expect clearance.closed_by([Point { x: 0, y: 8000 }] + area.outline[1..]) == []
  expect clearance.closed_by([Point { x: 0, y: 7999 }] + area.outline[1..]) == ["C"]
}
