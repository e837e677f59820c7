// What the nodes say to each other. Any message may be lost, delayed or delivered twice, so each
// one is safe to act on again, however late it comes.

pub type DiskId = Size
pub type ImageId = Size
pub type ReadId = Size
pub type Megabytes = u32

// The camera numbers each image's versions from 1, and 0 means that there is none. In this
// simulation, a version's number stands for its pixels.
pub type Version = Size

// What a disk holds of an image. `night` is 0 unless it's a night copy, in the disk's spare room.
// A version that's copied to the same disk again gets a higher one, so that a late message about
// the last copy can't touch the new one. Stamps are compared by version first.
pub data Stamp { version: Version = 0, night: Size = 0 }

Stamp is Ordered

pub fn Stamp.is_night_copy(self) -> Bool { @night > 0 }

// The controller numbers its power orders to each disk, so that a late one can't undo a later one.
// They alternate: a disk starts awake under order 0, sleeps under 1, wakes under 2, and so on.
pub type Order = Size

pub fn means_sleep(order: Order) -> Bool { order % 2 == 1 }

// What a disk is asked to do.
pub type Request =
  | obey(order: Order)
  | store(image: ImageId, stamp: Stamp)
  | forward(image: ImageId, stamp: Stamp, to: DiskId)
  | release(image: ImageId, up_to: Stamp)
  | serve(read: ReadId, image: ImageId, at_least: Version, order: Order)

// What a disk tells the controller.
pub type Reply =
  | obeyed(order: Order)
  | stored(image: ImageId, stamp: Stamp)
  | released(image: ImageId, up_to: Stamp)
  | served(read: ReadId, image: ImageId, stamp: Stamp)

// What the dome, which has the camera and the astronomers, asks of the controller. To `chase` a
// read is to repeat one that has waited a minute, and also to ask how it stands.
pub type Call =
  | write(image: ImageId, version: Version)
  | read(read: ReadId, image: ImageId)
  | chase(read: ReadId, image: ImageId)

// How a read stands. Its image is cut off if only disks that are out are sure to have the newest
// version. `bulletin` rises whenever an image that was called cut off may no longer be.
pub data Status { read: ReadId, is_cut_off: Bool, bulletin: Size }

// What the controller tells the dome. `saved` covers the older versions too.
pub type Outcome =
  | saved(image: ImageId, version: Version)
  | answer(read: ReadId, image: ImageId, version: Version)
  | status(Status)

pub type Message =
  | to_disk(DiskId, Request)
  | from_disk(DiskId, Reply)
  | from_dome(Call)
  | to_dome(Outcome)
