// The controller's ledger, the disks, and the messages on their way between them. Whoever drives a
// Cluster may deliver those in any order, any number of times or never, crash any disk and give the
// ledger any intent. The claims here hold whatever it does.
import ./disk { Disk }
import ./ledger { Intent, Ledger }
import ./messages { Call, DiskId, ImageId, Message }

pub type PacketId = Size

pub type Cluster {
  pub readonly ledger: Ledger,
  pub readonly disks: List<Disk>,
  pub readonly in_flight: Map<PacketId, Message> = Map(),
  next_packet: PacketId = 0,
}

pub fn Cluster.new(disk_count: Size, homes: [List<DiskId>]) -> Cluster {
  Cluster {
    ledger: Ledger.new(disk_count, homes),
    disks: List.filled_by(disk_count, id => Disk.new(id)),
  }
}

// Each of these steps returns the packet that it put on the network, if any.

pub fn Cluster.call(edit self, call: Call) -> PacketId? { @send(:from_dome(call)) }

pub fn Cluster.perform(edit self, intent: Intent) -> PacketId? { @send(@ledger.perform(intent)) }

// The packet stays on the network, and can be delivered again, until it's discarded.
pub fn Cluster.deliver(edit self, packet: PacketId) -> PacketId? {
  response = match @in_flight[packet] {
    :to_disk(disk, request) => @disks[disk].receive(request)
    :from_disk(disk, reply) => @ledger.hear(disk, reply)
    :from_dome(_) | :to_dome(_) => none
  }

  @send(response)
}

pub fn Cluster.flush(edit self, disk: DiskId, image: ImageId) -> PacketId? {
  @send(@disks[disk].flush(image))
}

pub fn Cluster.finish_spinning_up(edit self, disk: DiskId) -> PacketId? {
  @send(@disks[disk].finish_spinning_up())
}

pub fn Cluster.crash(edit self, disk: DiskId) { @disks[disk].stop() }

pub fn Cluster.discard(edit self, packet: PacketId) { _ = @in_flight.swap_remove(packet) }

fn Cluster.send(edit self, message: Message?) -> PacketId? {
  packet = @next_packet
  @in_flight[packet] = try message
  @next_packet += 1
  packet
}
