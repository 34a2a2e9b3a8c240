// The wind speeds that the group tests at.
import json { Json }
import ./readings { TopSpeed }
import ./speeds { speed_count }

pub type MetersPerSecond = Decimal(1)
pub type Speed = MetersPerSecond where it >= 0.1

pub fn read_speed(text: Str) -> Speed? { Speed.of(try MetersPerSecond.read(text.trim())) }

// These are kept as they were entered, since the other one or the top speed may be about to change.
pub data TestSpeeds { slowest: Speed? = none, fastest: Speed? = none }

pub TestSpeeds is Json

pub table End | label: Str {
  slowest     | "Slowest"
  fastest     | "Fastest"
}

pub fn TestSpeeds.get(self, end: End) -> Speed? {
  if end == :slowest { @slowest } else { @fastest }
}

pub fn TestSpeeds.set(edit self, end: End, speed: Speed?) {
  if end == :slowest { @slowest = speed } else { @fastest = speed }
}

// Speeds that a kit can be judged by: these two and every one between, in tenths of a m/s.
pub data SpeedRange { slowest: Int, fastest: Int } where 1 <= slowest <= fastest <= 3400

pub fn from_tenths(tenths: Int) -> F64 { F64(tenths) / 10.0 }

pub type Readiness = ready(SpeedRange) | missing | backward | past_top_speed

pub fn TestSpeeds.readiness(self, top: TopSpeed) -> Readiness {
  claim if (@slowest, @fastest) is (some(slowest), some(fastest))
      and slowest <= fastest
      and fastest.units <= speed_count(top) {
    result is :ready(range) and (range.slowest, range.fastest) == (slowest.units, fastest.units)
  } else {
    result is not :ready(_)
  }

  (some(slowest), some(fastest)) = (@slowest, @fastest) else return :missing
  if slowest > fastest { return :backward }
  if fastest.units > speed_count(top) { return :past_top_speed }
  :ready(SpeedRange { slowest: slowest.units, fastest: fastest.units })
}
