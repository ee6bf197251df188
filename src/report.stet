// Writes a settlement out, for people and for other programs.
import json { Json }
import ./totals { Totals }
import ./tournament { Settlement }

data Export { settlement: Settlement, totals: Totals }

Export is Json

pub fn as_json(settlement: Settlement) -> Text {
  json.pretty(json.encode(Export { settlement, totals: Totals(settlement) })) + "\n"
}
