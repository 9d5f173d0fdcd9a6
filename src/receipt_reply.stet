// A receipt as the routes send it.
import json { Json }
import ./grain { Grade, Grain, Weight }
import ./receipt { Receipt }

pub type Status = open | closed

pub data ReceiptReply {
  id: Int,
  grain: Grain,
  grade: Grade,
  holder: Text,
  kg: Weight,
  pledged_kg: Weight,
  lender: Text?,
  status: Status,
  version: Int,
  parent: Int?,
}

pub ReceiptReply is Json { writes_null = true }

pub fn ReceiptReply.new(id: Int, receipt: Receipt) -> ReceiptReply {
  ReceiptReply {
    id,
    grain: receipt.grain,
    grade: receipt.grade,
    holder: receipt.holder,
    kg: receipt.kg,
    pledged_kg: receipt.pledged_kg(),
    lender: receipt.pledge?.lender,
    status: if receipt.is_open() { :open } else { :closed },
    version: receipt.version,
    parent: receipt.parent,
  }
}
