// The rules that each storage node follows. It still hears power orders while its disk sleeps.
import ./messages {
  DiskId, ImageId, Message, Order, ReadId, Reply, Request, Stamp, Version, means_sleep,
}

// What the platters say about one image. `released` outlives the data, so that a late `store` can't
// bring back a copy that was removed.
pub data Slot { stored: Stamp = Stamp {}, released: Stamp = Stamp {} }

pub type Disk {
  pub readonly id: DiskId,

  // These survive a crash.
  pub readonly order: Order = 0,
  pub readonly slots: Map<ImageId, Slot> = Map(),

  // These don't. The cache has the versions that haven't reached the platters yet.
  pub readonly is_spinning: Bool = true,
  pub readonly cache: Map<ImageId, Stamp> = Map(),
}
  claim if means_sleep(@order) { not @is_spinning }

pub fn Disk.new(id: DiskId) -> Disk { Disk { id } }

pub fn Disk.slot(self, image: ImageId) -> Slot { @slots.get(image) else Slot {} }

pub fn Disk.cached(self, image: ImageId) -> Stamp { @cache.get(image) else Stamp {} }

pub fn Disk.on_platters(self, image: ImageId) -> Stamp {
  slot = @slot(image)
  if slot.stored > slot.released { slot.stored } else { Stamp {} }
}

// Returns the version that's on the platters, or 0 if there is none.
pub fn Disk.held(self, image: ImageId) -> Version { @on_platters(image).version }

pub fn Disk.is_asleep(self) -> Bool { means_sleep(@order) }

pub fn Disk.receive(edit self, request: Request) -> Message? {
  // A disk serves only what it has on its platters, and nothing older than the reader needs. It
  // ignores a read that was sent before it last slept, which knows nothing of what it missed.
  claim if result is some(:from_disk(_, :served(_, image, stamp))) {
    request is :serve(_, wanted, at_least, order)
      and wanted == image
      and order == @order
      and not @is_asleep()
      and @is_spinning
      and stamp.version == @held(image)
      and stamp.version >= at_least
  }

  // A disk says that it's awake only once it's spinning, and no request gets it spinning.
  claim if result is some(:from_disk(_, :obeyed(order))) {
    order == @order and (means_sleep(order) or @is_spinning)
  }

  claim (old @is_spinning) or not @is_spinning

  // What it has, even in its cache, is removed only by a release that's stamped as high.
  claim every image: ImageId {
    was = (old self).on_platters(image)
    cached = (old self).cached(image)
    (@on_platters(image) == was or is_released_by(request, image, was))
      and (@cached(image) >= cached
        or request is :obey(_)
        or is_released_by(request, image, cached))
  }

  match request {
    :obey(order) => @obey(order)
    _ if not @is_spinning => none
    :store(image, stamp) => @store(image, stamp)
    :forward(image, stamp, to) => @forward(image, stamp, to)
    :release(image, up_to) => @release(image, up_to)
    :serve(read, image, at_least, order) => @serve(read, image, at_least, order)
  }
}

// Moves an image from the cache to the platters. Only then is it confirmed.
pub fn Disk.flush(edit self, image: ImageId) -> Message? {
  stamp = try @cache.swap_remove(image)
  slot = @slot(image)
  @slots[image] = Slot { ..slot, stored: max(slot.stored, stamp) }
  @confirmation(image)
}

// The motor has come up to speed, after an order to wake or a crash.
pub fn Disk.finish_spinning_up(edit self) -> Message? {
  claim result is none or (result == :from_disk(@id, :obeyed(@order)) and @is_spinning)

  if @is_asleep() { return none }
  @is_spinning = true
  @reply(:obeyed(@order))
}

// The motor stops and the cache is lost, in a crash or on going to sleep.
pub fn Disk.stop(edit self) {
  @is_spinning = false
  @cache.clear()
}

fn Disk.obey(edit self, order: Order) -> Message? {
  if order > @order {
    if means_sleep(order) { @stop() }
    @order = order
  }

  // An order to wake isn't carried out until the disk is spinning.
  if @is_asleep() or @is_spinning { @reply(:obeyed(@order)) } else { none }
}

fn Disk.store(edit self, image: ImageId, stamp: Stamp) -> Message? {
  slot = @slot(image)
  if stamp <= max(slot.stored, slot.released) { return @confirmation(image) }
  @cache[image] = max(@cached(image), stamp)
  none
}

// The controller has accounted for exactly this version going to the other disk. If ours is a
// different one, the controller needs to hear of it first.
fn Disk.forward(self, image: ImageId, stamp: Stamp, to: DiskId) -> Message? {
  if @held(image) != stamp.version { return @confirmation(image) }
  :to_disk(to, :store(image, stamp))
}

// A newer version than `up_to` stays, and so does a later copy of the same one.
fn Disk.release(edit self, image: ImageId, up_to: Stamp) -> Message {
  slot = @slot(image)
  @slots[image] = Slot { ..slot, released: max(slot.released, up_to) }
  if @cached(image) <= up_to { _ = @cache.swap_remove(image) }
  @reply(:released(image, up_to))
}

fn Disk.serve(self, read: ReadId, image: ImageId, at_least: Version, order: Order) -> Message? {
  if order != @order or @held(image) < at_least { return none }
  @reply(:served(read, image, @on_platters(image)))
}

fn Disk.confirmation(self, image: ImageId) -> Message? {
  if @held(image) == 0 { none } else { @reply(:stored(image, @on_platters(image))) }
}

fn Disk.reply(self, reply: Reply) -> Message { :from_disk(@id, reply) }

spec fn is_released_by(request: Request, image: ImageId, stamp: Stamp) -> Bool {
  request is :release(which, up_to) and which == image and stamp <= up_to
}
