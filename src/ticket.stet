// What operators record. These types are stored, and are also the replies' JSON.
import format
import json { Json }
import ./cover { Adjustment }
import ./grain { Amount, Grade, Grain, Moisture }
import ./shrink { NetKg }

pub type TicketId = Text
  where 1 <= it.size <= 40 and it.bytes.all(byte => byte is 'a'..='z' | 'A'..='Z' | '0'..='9' | '-')

pub type GrossKg = Int where 1 <= it <= 200_000
pub type TareKg = Int where 0 <= it <= 199_999

// A load as it was weighed.
pub data Load is Json {
  holder: Text,
  grain: Grain,
  grade: Grade,
  gross_kg: GrossKg,
  tare_kg: TareKg,
  moisture: Moisture,
} where tare_kg < gross_kg

pub data LoadRecord is Json {
  load: format.Flat<Load>,
  operator: Text,
  net_kg: NetKg,
  shrink_kg: Int,
  kg: Amount,
  receipt: Int,
}

pub data AdjustmentRecord is Json { grain: Grain, change: format.Flat<Adjustment>, operator: Text }

pub type Ticket = load(LoadRecord) | adjustment(AdjustmentRecord)
pub Ticket is Json { tag = :member("kind") }

pub fn Ticket.operator(self) -> Str {
  match self {
    :load(record) => record.operator
    :adjustment(record) => record.operator
  }
}
