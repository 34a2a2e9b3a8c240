// The wind speeds that the group tests at.
import json { Json }
import ./readings { TopSpeed }
import ./tenths { Tenths, fastest_tried }

// A test speed as it's entered and saved.
pub type MetersPerSecond = Decimal(1)
pub type Speed = MetersPerSecond where it >= 0.1

pub fn read_speed(text: Str) -> Speed? { Speed.of(try MetersPerSecond.read(text.trim())) }

// These are kept as they were entered, since the other one or the top speed may be about to change.
pub data TestSpeeds { slowest: Speed? = none, fastest: Speed? = none }

pub TestSpeeds is Json

pub table End | label: Str {
  slowest     | "Slowest"
  fastest     | "Fastest"
}

pub fn TestSpeeds.get(self, end: End) -> Speed? {
  if end == :slowest { @slowest } else { @fastest }
}

pub fn TestSpeeds.set(edit self, end: End, speed: Speed?) {
  if end == :slowest { @slowest = speed } else { @fastest = speed }
}

// Speeds that a kit can be judged by: these two and every one between.
pub data SpeedRange { slowest: Tenths, fastest: Tenths } where 1 <= slowest <= fastest <= 3400

pub type Readiness = ready(SpeedRange) | missing | backward | past_top_speed

pub fn TestSpeeds.readiness(self, top: TopSpeed) -> Readiness {
  claim if (@slowest, @fastest) is (some(slowest), some(fastest))
      and slowest <= fastest
      and Tenths(fastest.units) <= fastest_tried(top) {
    result is :ready(range)
      and (range.slowest, range.fastest) == (Tenths(slowest.units), Tenths(fastest.units))
  } else {
    result is not :ready(_)
  }

  (some(slowest), some(fastest)) = (@slowest, @fastest) else return :missing
  if slowest > fastest { return :backward }
  if Tenths(fastest.units) > fastest_tried(top) { return :past_top_speed }
  :ready(SpeedRange { slowest: Tenths(slowest.units), fastest: Tenths(fastest.units) })
}
