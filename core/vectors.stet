// Moves bytes a vector at a time. That's also the size of a line of the cache.

pub const vector_size = 64
pub type Vector = [u8; vector_size]

pub inline fn load(bytes: [u8], at: Size) -> Vector {
  require at + vector_size <= bytes.size
  claim every k in 0..vector_size { result[k] == bytes[at + k] }

  var vector = [u8(0); vector_size]
  for k in 0..vector_size { vector[k] = bytes[at + k] }
  vector
}

pub inline fn store(edit bytes: [u8], at: Size, vector: Vector) {
  require at + vector_size <= bytes.size
  claim every i in 0..bytes.size {
    bytes[i] == if at <= i < at + vector_size { vector[i - at] } else { (old bytes)[i] }
  }

  for k in 0..vector_size { bytes[at + k] = vector[k] }
}

// How far ahead memory is fetched. The processor does that by itself only within a page.
const lead = 4096

// Copies to the start of memory that isn't in the cache, and fetches what follows for the next
// call.
pub simd fn copy_to_cold(edit to: [u8], source: [u8]) {
  require source.size <= to.size

  whole = source.size / vector_size * vector_size
  for at in 0..whole by vector_size {
    to.prefetch(at + lead)
    store(edit to, at, load(source, at))
  }

  if whole < source.size { to[whole..source.size].copy_from(source[whole..]) }
}

// Copies bytes that aren't in the cache, and fetches the start of those that will be copied next.
pub simd fn copy_from_cold(source: [u8], next: [u8]) -> List<u8> {
  var out = List<u8>()
  out.reserve_exact(source.size)
  whole = source.size / vector_size * vector_size
  ahead = min(lead, whole)
  for at in 0..whole - ahead by vector_size {
    source.prefetch(at + ahead)
    out.extend(load(source, at))
  }

  for at in whole - ahead..whole by vector_size {
    next.prefetch(at + ahead - whole)
    out.extend(load(source, at))
  }

  next.prefetch(ahead)
  out.extend(source[whole..])
  out
}
