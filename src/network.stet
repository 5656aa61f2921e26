// A simulated network, which delays, reorders, loses and repeats messages, and can be split. The
// same seed always gives the same faults.
import random

// A region's position in the scenario's list of them.
pub type Region = Size
pub type Ticks = u32
pub type Percent = Int where 0 <= it <= 100

pub data Faults {
  min_delay: Ticks = 1,
  max_delay: Ticks = 1,
  loss: Percent = 0,
  repeats: Percent = 0,
} where min_delay <= max_delay

pub data Envelope<T> { from: Region, to: Region, message: T }
pub data Traffic { sent: Int = 0, repeated: Int = 0, lost: Int = 0 }

// The serial number keeps messages that are due together in the order that they were sent.
type InFlight<T> { due: Int, serial: Int, envelope: Envelope<T> }

pub type Network<T> {
  pub faults: Faults = Faults {},
  pub readonly now: Int = 0,
  pub readonly traffic: Traffic = Traffic {},
  // Regions can reach each other if they're on the same side.
  sides: List<Int>,
  in_flight: Heap<InFlight<T>> = Heap(),
  next_serial: Int = 0,
  rng: random.Rng,
}

// Whether the message is on its way.
pub spec fn Network.carries(self, envelope: Envelope<T>) -> Bool {
  any each in @in_flight.items() { identical(each.envelope, envelope) }
}

// Whether every message gets through.
pub spec fn Network.is_reliable(self) -> Bool {
  @faults.loss == 0 and every side in @sides { side == 0 }
}

pub fn Network.new<T>(region_count: Size, seed: u64) -> Network<T> {
  Network { sides: List.filled(region_count, 0), rng: random.new(seed) }
}

// Any regions that aren't listed form one more side. This replaces an earlier split.
pub fn Network.split(edit self, sides: [List<Region>]) {
  @heal()
  for index, side in sides {
    for region in side { @sides[region] = index + 1 }
  }
}

pub fn Network.heal(edit self) {
  for edit side in @sides { side = 0 }
}

pub fn Network.is_split(self) -> Bool { @sides.any(side => side != @sides[0]) }

fn Network.connects(self, from: Region, to: Region) -> Bool { @sides[from] == @sides[to] }

fn Network.happens(edit self, chance: Percent) -> Bool { @rng.below(100) < chance }

pub fn Network.send<T: Copy>(edit self, take envelope: Envelope<T>) {
  // No message is made up or altered.
  claim every each: Envelope<T> {
    if @carries(each) { (old self).carries(each) or identical(each, envelope) }
  }

  claim every each: Envelope<T> {
    if (old self).carries(each) { @carries(each) }
  }

  claim if (old self).is_reliable() { @is_reliable() and @carries(envelope) }

  @traffic.sent += 1
  if not @connects(envelope.from, envelope.to) or @happens(@faults.loss) {
    @traffic.lost += 1
    return
  }

  if @happens(@faults.repeats) {
    @traffic.repeated += 1
    @launch(envelope)
  }

  @launch(envelope)
}

fn Network.launch(edit self, take envelope: Envelope<T>) {
  due = @now + @rng.between(@faults.min_delay, @faults.max_delay)
  @in_flight.push(InFlight { due, serial: @next_serial, envelope }, arrives_before)
  @next_serial += 1
}

fn arrives_before<T>(a: InFlight<T>, b: InFlight<T>) -> Bool {
  (a.due, a.serial) < (b.due, b.serial)
}

pub fn Network.tick(edit self) { @now += 1 }

// Skips ahead to the next arrival, or returns false if nothing is on its way.
pub fn Network.skip_to_next_arrival(edit self) -> Bool {
  next = @in_flight.peek() else return false
  @now = max(@now, next.due)
  true
}

// Returns a message that has arrived by now. One that meets a split as it arrives is lost.
pub fn Network.receive(edit self) -> Envelope<T>? {
  claim if result is some(envelope) { (old self).carries(envelope) }
  claim every each: Envelope<T> {
    if @carries(each) { (old self).carries(each) }
  }

  claim if (old self).is_reliable() {
    @is_reliable() and every each: Envelope<T> {
      if (old self).carries(each) { @carries(each) or identical(result, some(each)) }
    }
  }

  while @in_flight.peek() is some(next) and next.due <= @now {
    arrived = @in_flight.pop(arrives_before) else panic("`peek` found a message")
    if @connects(arrived.envelope.from, arrived.envelope.to) { return take arrived.envelope }
    @traffic.lost += 1
  }

  none
}

// For a message that arrived at a region whose node is down.
pub fn Network.count_as_lost(edit self) { @traffic.lost += 1 }
