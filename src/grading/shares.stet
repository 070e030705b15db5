// Shares of working time, and the thresholds that they're held against. Nothing here is rounded.

pub type Percent = Decimal(2)

// A part of a position's working time.
pub type Share = Percent where 0 < it <= 100

// The least part of the working time that a grade asks for. It's a fraction, since no decimal is
// exactly a third.
pub data Threshold { numerator: u32, denominator: u32 } where 0 < numerator <= denominator

// Reads a fraction such as "1/3", or a percentage such as "12.5%".
pub fn Threshold.read(text: Str) -> Threshold? {
  // What's read is exactly the number that's written, and every such number can be read.
  claim every threshold: Threshold { (result == threshold) == threshold.is_written(text) }

  if text.strip_suffix("%") is some(number) {
    share = try Share.of(try Percent.read(number.trim()))
    return Threshold { numerator: u32(share.units), denominator: 10_000 }
  }

  (above, some(below)) = text.cut('/') else return none
  numerator = try u32.of(try above.trim().to_u64())
  denominator = try u32.of(try below.trim().to_u64())
  if 0 < numerator <= denominator { Threshold { numerator, denominator } } else { none }
}

spec fn Threshold.is_written(self, text: Str) -> Bool {
  if text.strip_suffix("%") is some(number) {
    Percent.read(number.trim()) is some(share)
      and share.units == @numerator
      and @denominator == 10_000
  } else {
    text.cut('/') is (above, some(below))
      and above.trim().to_u64() == @numerator
      and below.trim().to_u64() == @denominator
  }
}

// The smallest share that reaches the threshold, such as 33.34 for a third.
pub fn Threshold.least_share(self) -> Share {
  claim every time: Percent {
    (time >= result) == (time.units * @denominator >= 10_000 * @numerator)
  }

  Percent.units((10_000 * Int(@numerator)).ceil_div(@denominator))
}
