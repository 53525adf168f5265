// The bowls in the cupboard. Each is half a sphere, with a radius in millimeters, a capacity in
// milliliters, and the note that it sings when it's dry.
pub table BowlSize | radius: Int | capacity: Int | dry_note: Int {
  cm11             | 55          | 348           | 84
  cm12             | 60          | 452           | 81
  cm13             | 65          | 575           | 78
  cm14             | 70          | 718           | 75
  cm15             | 75          | 884           | 72
  cm16             | 80          | 1072          | 69
  cm17             | 85          | 1286          | 66
  cm18             | 90          | 1527          | 63
  cm19             | 95          | 1796          | 60
}

pub fn BowlSize.centimeters(self) -> Int { @radius / 5 }
