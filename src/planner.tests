import random
import ./cover { Need }
import ./messages { Stamp }

test "a site with no spare room goes back to a plan that the search misses, if that still does" {
  var rng = random.new(1)
  disks = List.filled_by(60, disk => DiskId(disk))
  wattages = disks.map(_ => Wattage { awake: 5 + rng.below(8), asleep: 0 })
  homes = List.filled_by(150, _ => rng.sample(disks, 3))
  var ledger = Ledger.new(disks.map(_ => u32(0)), homes, homes.map(_ => u32(1)))
  for image, its_homes in homes {
    for home in its_homes {
      _ = ledger.perform(:store(image, 1, home))
      _ = ledger.hear(home, :stored(image, Stamp { version: 1 }))
    }
  }

  // A search among fewer disks finds a fit that one among all of them doesn't.
  all_needs = homes.map(need => Need(need))
  evening = plan.make(248, wattages, all_needs, disks.map(_ => true))
  earlier = plan.make(214, wattages, all_needs, disks.map(disk => evening.keeps(disk)))
  missed = plan_for(214, wattages, ledger, Set())
  expect earlier.shortfall() == 0 and missed.shortfall() > 0
  expect plan_for(214, wattages, ledger, Set(), earlier).roles == earlier.roles

  too_few = plan.keeping(disks.map(disk => disk == 0), 214, wattages, disks.map(_ => true), Set())
  expect plan_for(214, wattages, ledger, Set(), too_few) == missed
}
