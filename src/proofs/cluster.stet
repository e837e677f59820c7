// Lemmas that carry the ledger's beliefs over to what's really on the disks.
part of cluster

proof fn ledger_is_right_about_sleep(cluster: Cluster) {
  claim every id in 0..cluster.disks.size {
    every image, entry in cluster.ledger.entries {
      if is_safe_without(entry, id, cluster.ledger.stations) { cluster.is_kept_without(id, image) }
    }
  } by {
    one_image_is_kept(cluster, id, image)
  }
}

proof fn one_image_is_kept(cluster: Cluster, leaving: DiskId, image: ImageId) {
  require leaving < cluster.disks.size, image < cluster.ledger.entries.size
  claim if is_safe_without(cluster.ledger.entries[image], leaving, cluster.ledger.stations) {
    cluster.is_kept_without(leaving, image)
  }

  entry = cluster.ledger.entries[image]
  sent = entry.replica(leaving).sent.version
  prove every id, replica in entry.replicas {
    if replica.has(sent) and id < cluster.disks.size and cluster.ledger.stations[id].is_staying {
      is_awake(cluster.disks[id], cluster.ledger) and cluster.disks[id].held(image) >= sent
    }
  }
}

proof fn released_is_home(cluster: Cluster) {
  claim every disk in cluster.disks {
    every image, entry in cluster.ledger.entries {
      disk.slot(image).released.version == 0 or every home in entry.homes {
        home < cluster.disks.size
          and cluster.disks[home].held(image) >= disk.slot(image).released.version
      }
    }
  }
}
