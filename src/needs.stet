// Works out from the ledger which disks a plan has to choose among, to keep each image readable.
import ./cover { Need }
import ./ledger { Entry, Ledger, Station }
import ./messages { DiskId, means_sleep }
import ./plan { avoids }

pub fn find(ledger: Ledger, out: Set<DiskId>) -> List<Need> {
  claim avoids(result, out)

  ledger.entries.filter_map(entry => {
    if entry.homes.any(home => out.has(home)) or entry.replicas.any((disk, _) => out.has(disk)) {
      need_without(out, entry, ledger.stations)
    } else if has_been_home(entry) {
      Need.of(entry.homes)
    } else {
      none
    }
  })
}

// An image that has never been home needs no home awake, since any disk can stand in.
fn has_been_home(entry: Entry) -> Bool {
  entry.homes.any(home => entry.replica(home).confirmed > 0)
}

// This is for an image that has a home or a stand-in that's out.
fn need_without(out: Set<DiskId>, entry: Entry, stations: [Station]) -> Need? {
  holders = entry.replicas.filter_map((disk, replica) => {
    if replica.has(entry.saved) and not out.has(disk) { disk } else { none }
  })

  if holders.all(disk => means_sleep(stations[disk].order)) { return Need.of(holders) }

  // A holder that's awake hands the image on before it sleeps: to a home, or else to any disk.
  homes = entry.homes.filter(home => not out.has(home))
  if homes.is_empty() or not has_been_home(entry) { return none }

  // A stand-in takes the place of a home that's out, in the plan too.
  if homes.size == entry.homes.size { return Need.of(homes) }
  Need.of(homes + holders.filter(disk => not homes.has(disk)))
}
