// The positions for the console, as CSV.
import io
import ./flight { Flight }

fn row(flown: Flight, frame: Int) -> Text {
  require 0 <= frame < flown.x.size
  claim result == row_of(flown, frame)

  "{frame},{flown.x[frame]},{flown.y[frame]},{flown.z[frame]}\n"
}

spec fn row_of(flown: Flight, frame: Int) -> [u8] {
  signed_decimal(frame)
    + ","
    + signed_decimal(flown.x[frame])
    + ","
    + signed_decimal(flown.y[frame])
    + ","
    + signed_decimal(flown.z[frame])
    + "\n"
}

// Saves the positions at `path`, or prints them if there's none. A proof can't see what a file is
// given, so both go through the one closure, and the claim is about what's printed.
pub fn write(flown: Flight, path: Path?) {
  claim if succeeds and path is none {
    io.printed()
      == "frame,x,y,z\n".bytes + range_list(0, flown.x.size).flat_map(frame => row_of(flown, frame))
  }

  io.save_or_print(path, add => {
    add("frame,x,y,z\n")
    for frame in 0..flown.x.size { add(row(flown, frame)) }
  })
}
