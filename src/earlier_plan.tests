import ./messages { DiskId, ImageId }
import ./needs { Copying }

fn drawing(watts: [Milliwatts]) -> List<Wattage> {
  watts.map(awake => Wattage { awake, asleep: 0 })
}

test "an earlier plan is used again only if it fits and meets every need" {
  wattages = drawing([2, 3, 9])
  awake = [true, true, true]
  earlier = Plan { allowance: each(4, 5), roles: [:needed, :extra, :asleep], draw: 5 }
  needs_third = each(false, true)
  all_needs: List<Need> = if needs_third { [[1, 2], [2]] } else { [[1, 2]] }

  again = reuse(earlier, wattages, all_needs, awake)
  if earlier.allowance == 5 and not needs_third {
    expect again == Plan { allowance: 5, roles: [:needed, :needed, :asleep], draw: 5 }
  } else {
    expect again is none
  }

  // It's the same on a site with spare room, if no image may be copied.
  wants = all_needs.map(need => Want.disks([need]))
  expect reuse_with_copies(earlier, wattages, wants, List.filled(3, Room { spare: 1 }), awake)
    == again
}

test "an earlier plan's copies have to be in place, or to fit their room together" {
  copies = Map.of_pairs([(ImageId(0), DiskId(0)), (ImageId(1), DiskId(0))])
  earlier = Plan { allowance: 1, roles: [:needed, :source], draw: 1, copies }
  unmade = Copying { megabytes: 30, in_place: [], sources: [1] }
  for (spare, in_place, fits) in [(60, 0, true), (59, 0, false), (30, 1, true), (29, 1, false)] {
    wants: List<Want> = [
      :disk_or_copy([1], Copying { ..unmade, in_place: List.filled(in_place, DiskId(0)) }),
      :disk_or_copy([1], unmade),
    ]
    rooms = [Room { spare: u32(spare) }, Room { spare: 0 }]
    again = reuse_with_copies(earlier, drawing([1, 9]), wants, rooms, [true, true])
    expect (again is not none) == fits
  }
}
