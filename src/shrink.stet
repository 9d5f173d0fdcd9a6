// How much of a wet load is credited (R1).
import ./grain { Moisture }

pub type NetKg = Int where 1 <= it <= 200_000

// Returns what a load would weigh once it's dried to the base moisture, rounded down.
pub fn credited_kg(net: NetKg, moisture: Moisture, base: Moisture) -> Int {
  // P1: it's the greatest weight that may be credited.
  claim may_credit(result, net, moisture, base)
  claim every kg: Int {
    if may_credit(kg, net, moisture, base) { kg <= result }
  }

  // A farmer is never charged for a delivery, and loses nothing on dry grain.
  claim result >= 0
  claim if moisture <= base { result == net }
  claim never panics

  if moisture <= base { net } else { net * (1000 - moisture) / (1000 - base) }
}

spec fn may_credit(kg: Int, net: Int, moisture: Int, base: Int) -> Bool {
  kg <= net and kg * (1000 - base) <= net * (1000 - moisture)
}
