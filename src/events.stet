// The entries in a farm's history. Each change to a farm adds one, which is also the reply.
import json { Json }
import server/store
import ./field { Field, Planting, Plot }
import ./ledger { Batch, Ledger, Release, Source }
import ./shed { Lot }
import ./units { Bags, Grams, Name, Season, SquareMeters, Weight }

// `season` is the one that it counts in, which may be earlier than the one that it was made in.
pub data Entry { at: Moment, by: Text, season: Season, event: Event }

pub type Event =
  | registered(Plot)
  | amended(Amended)
  | planted(Planted)
  | spread(Spread)
  | collected(Collected)
  | spread_from_shed(SpreadFromShed)
  | divided(Divided)
  | combined(Combined)
  | canceled(Canceled)
  | transferred_out(TransferredOut)
  | transferred_in(TransferredIn)
  | withdrawn(Withdrawn)

pub Event is Json { tag = :member("type") }

pub data Amended { field: Text, name: Name, area_m2: SquareMeters, was_area_m2: SquareMeters }

// `replaced_g` is what the crop that this one replaces would have released.
pub data Planted { field: Text, crop: Name, releases_g: List<Grams>, replaced_g: Grams }

pub data Spread { field: Text, kind: Source, product: Name, kg: Weight, releases_g: List<Grams> }

pub data Collected { product: Name, bags: Bags, weight_g: Grams, nitrogen_g: Grams }

pub data SpreadFromShed { field: Text, product: Name, kg: Weight, lots: List<Lot> }

pub data Divided { field: Text, parts: List<Plot> }

pub data Combined { fields: List<Text>, into: Plot }

// `entry` may be in another farm's history. `removed_g` is what this farm lost in all, which is
// negative if it gained. `restored_m2` is the area of a field that's brought back.
pub data Canceled { entry: Text, removed_g: Int, restored_m2: SquareMeters? = none }
pub Canceled is store.Row
pub Canceled is Json { skip restored_m2 }

// `to` and `from` are members' names. `nitrogen_g` is all that moved, including any bags.
pub data TransferredOut { to: Text, fields: List<Plot>, nitrogen_g: Grams }
pub data TransferredIn { from: Text, fields: List<Plot>, nitrogen_g: Grams }

// While a field is withdrawn, this is the only place that has its crop and its ledger.
pub data Withdrawn {
  field: Text,
  name: Name,
  area_m2: SquareMeters,
  nitrogen_g: Grams,
  planting: Planting? = none,
  // A Ledger's Map would stop the store from packing entries, which doubles a history's memory.
  amounts: List<(Release, Grams)> = [],
}

pub Withdrawn is store.Row

pub Withdrawn is Json {
  skip planting
  skip amounts
}

pub fn Withdrawn.new(id: Str, gone: Field) -> Withdrawn {
  // **A field comes back as it left.**
  claim result.restored() == gone
  claim result.field == id and result.nitrogen_g == gone.nitrogen.total_spec()

  Field { name, area, planting, nitrogen } = gone
  Withdrawn {
    field: id,
    name,
    area_m2: area,
    nitrogen_g: nitrogen.total(),
    planting,
    amounts: nitrogen.amounts(),
  }
}

pub fn Withdrawn.restored(self) -> Field {
  Field { name: @name, area: @area_m2, planting: @planting, nitrogen: Ledger.of_amounts(@amounts) }
}

// A batch of manure or fertilizer, and the field that it went on.
pub data Application { field: Text, batch: Batch }

pub fn Spread.application(self, season: Season) -> Application {
  Application { field: @field, batch: Batch { source: @kind, season, releases: @releases_g } }
}

pub fn SpreadFromShed.application(self, season: Season) -> Application {
  grams = @lots.sum(lot => lot.nitrogen_g)
  Application { field: @field, batch: Batch { source: :fertilizer, season, releases: [grams] } }
}

// Returns none unless the entry is a spreading.
pub fn Entry.application(self) -> Application? {
  match @event {
    :spread(it) => it.application(@season)
    :spread_from_shed(it) => it.application(@season)
    :registered(_)
      | :amended(_)
      | :planted(_)
      | :collected(_)
      | :divided(_)
      | :combined(_)
      | :canceled(_)
      | :transferred_out(_)
      | :transferred_in(_)
      | :withdrawn(_) => none
  }
}

// Returns the id of every field that the event names.
pub fn Event.fields_named(self) -> List<Text> {
  match self {
    :registered(_) | :divided(_) | :combined(_) | :transferred_in(_) =>
      @fields_ended() + @fields_added()
    :amended(it) => [it.field]
    :planted(it) => [it.field]
    :spread(it) => [it.field]
    :spread_from_shed(it) => [it.field]
    :transferred_out(it) => it.fields.map(plot => plot.field)
    :withdrawn(it) => [it.field]
    :collected(_) | :canceled(_) => []
  }
}

// Returns the ids of the fields that the event makes, or brings from another farm.
pub fn Event.fields_added(self) -> List<Text> {
  match self {
    :registered(plot) => [plot.field]
    :divided(it) => it.parts.map(part => part.field)
    :combined(it) => [it.into.field]
    :transferred_in(it) => it.fields.map(plot => plot.field)
    :amended(_)
      | :planted(_)
      | :spread(_)
      | :collected(_)
      | :spread_from_shed(_)
      | :canceled(_)
      | :transferred_out(_)
      | :withdrawn(_) => []
  }
}

// Returns the ids of the fields whose land goes into new ones.
pub fn Event.fields_ended(self) -> List<Text> {
  if self is :divided(it) { return [it.field] }
  if self is :combined(it) { it.fields } else { [] }
}

// Returns how many grams the event adds to the farm's nitrogen. `State.rules` holds each change to
// this.
pub fn Event.nitrogen_change(self) -> Int {
  match self {
    :registered(_) | :amended(_) | :spread_from_shed(_) | :divided(_) | :combined(_) => 0
    :planted(it) => it.releases_g.sum() - it.replaced_g
    :spread(it) => it.releases_g.sum()
    :collected(it) => it.nitrogen_g
    :canceled(it) => -it.removed_g
    :transferred_out(it) => -it.nitrogen_g
    :transferred_in(it) => it.nitrogen_g
    :withdrawn(it) => -it.nitrogen_g
  }
}

// The same, for the square meters of its land.
pub fn Event.area_change(self) -> Int {
  match self {
    :registered(plot) => plot.area_m2
    :amended(it) => it.area_m2 - it.was_area_m2
    :transferred_out(it) => -it.fields.sum(plot => plot.area_m2)
    :transferred_in(it) => it.fields.sum(plot => plot.area_m2)
    :withdrawn(it) => -it.area_m2
    :canceled(it) => it.restored_m2 else 0
    :planted(_) | :spread(_) | :collected(_) | :spread_from_shed(_) | :divided(_) | :combined(_) =>
      0
  }
}
