// The positions for the console, as CSV.
import ./flight { Flight }

pub fn write<E>(flown: Flight, add: fn([u8]) fails E) {
  add("frame,x,y,z\n")
  for frame in 0..flown.x.size {
    add("{frame},{flown.x[frame]},{flown.y[frame]},{flown.z[frame]}\n")
  }
}
