// Estimates how fast the network is, from the downloads that finish.

must only panic explicitly

// Older downloads fade over about this much time on the network.
const memory_seconds = 4.0

// The bytes that arrived lately, over all connections, and the time for which any was busy. That
// time includes round trips and canceled downloads, so the estimate errs on the slow side. It
// starts at 2 Mbit/s, which a download or two outweigh.
pub type Link { bytes: F64 = 25_000.0, seconds: F64 = 0.1 }

pub fn Link.new() -> Link { Link {} }

// Records a stretch of time in which something was being downloaded.
pub fn Link.work(edit self, time: Duration) {
  fade = (-time.float_seconds() / memory_seconds).exp()
  @bytes *= fade
  @seconds = @seconds * fade + memory_seconds * (1.0 - fade)
}

pub fn Link.receive(edit self, bytes: u32) { @bytes += F64(bytes) }

pub fn Link.bytes_per_second(self) -> F64 { @bytes / @seconds }
