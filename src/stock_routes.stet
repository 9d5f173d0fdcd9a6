// The route that shows a grain's books.
import json { Json }
import server/http { Request, SignedIn }
import server/verbs { Verbs }
import ./grain { GradeList, Grain, Weight }
import ./refusal { Refusal }
import ./state { database }
import ./wire { refusing }

pub fn add_routes(edit router: http.Router<Text>) { router.read("GET /stock/:name", show_stock) }

data StockReply is Json {
  grain: Grain,
  stock: GradeList,
  outstanding: GradeList,
  received_kg: Weight,
  shipped_kg: Weight,
}

fn show_stock(_: SignedIn<Text>, request: Request, name: Str) -> StockReply {
  refusing(() => {
    grain = Grain.from_name(name) else fail Refusal.not_found
    ledger = database.read(request, state => state.ledger(grain))
    StockReply {
      grain,
      stock: ledger.stock,
      outstanding: ledger.outstanding,
      received_kg: ledger.received_kg,
      shipped_kg: ledger.shipped_kg,
    }
  })
}
