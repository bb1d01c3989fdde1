// One field, and how its nitrogen compares with what its crop needs.
import ./ledger { Ledger }
import ./units { Name, SquareMeters }

pub data Field { name: Name, area: SquareMeters, nitrogen: Ledger = Ledger.new() }
