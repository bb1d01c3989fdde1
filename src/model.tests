// Compares the server with a plain model of one farm, which keeps every application by itself and
// works each answer out afresh. Its quantities are large and even, so it never has to round.
import random
import server/scenarios { Reply, kill, start }
import ./coop { People, load, path, with_people }

with scenarios

type Pick = Int where 0 <= it <= 3
type Count = Int where 1 <= it <= 4

type Step =
  | plant_maize(Pick)
  | plant_beans(Pick)
  | manure(Pick, Count)
  | buy_and_spread(Pick)
  | collect(Count)
  | spread_bags(Pick, Count)
  | halve(Pick)
  | combine(Pick)
  | cancel_manure(Pick)
  | next_season
  | crash

type Steps = List<Step> where it.size <= 30

// Areas are in hectares, loads in tonnes and orders in bags, all times this.
const scale = 256
const bag = 23_000 * scale

data Application { entry: Text, is_fertilizer: Bool = false, season: Int, grams: List<Int> }
data Patch { id: Text, hectares: Int, crop: Text = "", applications: List<Application> = [] }
data Model { season: Int = 2027, patches: List<Patch> = [], bags: Int = 0, loads: List<Reply> = [] }

fn Patch.need(self) -> Int {
  @hectares * match @crop {
    "maize" => 120_000
    "beans" => 20_000
    else => 0
  }
}

fn Patch.released(self, season: Int, is_fertilizer: Bool) -> Int {
  @applications
    .filter(it => it.is_fertilizer == is_fertilizer)
    .sum(it => it.grams.get(season - it.season) else 0)
}

fn Model.remaining(self) -> Int {
  wanted = @patches.sum(it => max(it.need() - it.released(@season, false), 0))
  wanted - @patches.sum(it => it.released(@season, true)) - @bags * bag
}

fn Model.apply(
  edit self,
  at: Int,
  reply: Reply,
  take grams: List<Int>,
  is_fertilizer: Bool = false,
) {
  @patches[at].applications.push(Application {
    entry: reply.text_at("id"),
    is_fertilizer,
    season: @season,
    grams,
  })
}

fn Model.plant(edit self, people: People, at: Int, crop: Str, per_hectare: [Int]) {
  reply = people.ann.post(path(@patches[at].id, "plantings"), "\{\"crop\":\"{crop}\"}")
  if @patches[at].crop != "" {
    expect reply.status() == 403
    return
  }

  @patches[at].crop = crop
  @apply(at, reply, per_hectare.map(grams => grams * @patches[at].hectares))
}

fn Model.halve(edit self, people: People, at: Int) {
  var half = copy @patches[at]
  if half.hectares % 2 == 1 or half.applications.any(it => it.grams.any(n => n % 2 == 1)) { return }
  half.hectares /= 2
  for edit it in half.applications { it.grams = it.grams.map(n => n / 2) }
  reply = people.divide(half.id, [half.hectares * 10_000; 2])
  @patches[at] = Patch { ..half, id: reply.text_at("event.parts.0.field") }
  @patches.push(Patch { ..half, id: reply.text_at("event.parts.1.field") })
}

fn Model.combine(edit self, people: People, at: Int) {
  if at == 0 { return }
  (a, b) = (@patches[0], @patches[at])
  reply = people.combine([a.id, b.id])
  if a.crop != b.crop {
    expect reply.status() == 409
    return
  }

  @patches[0] = Patch {
    id: reply.text_at("event.into.field"),
    hectares: a.hectares + b.hectares,
    crop: a.crop,
    applications: a.applications + b.applications,
  }

  @patches.remove(at)
}

fn Model.take_step(edit self, people: People, step: Step) {
  count = @patches.size
  match step {
    :plant_maize(pick) => @plant(people, pick % count, "maize", [])
    :plant_beans(pick) => @plant(people, pick % count, "beans", [0, 30_000, 10_000])
    :manure(pick, n) => {
      tonnes = 8 * n * scale
      reply = @spread(people, pick % count, "manure", load("cattle", tonnes * 1_000, true))
      @apply(pick % count, reply, [2_000 * tonnes, 1_000 * tonnes, 500 * tonnes])
      @loads.push(reply)
    }
    :buy_and_spread(pick) => {
      patch = @patches[pick % count]
      fits = patch.released(@season, true) + patch.released(@season, false) + bag <= patch.need()
      reply = @spread(people, pick % count, "other-fertilizer", load("urea", 50 * scale))
      if fits { @apply(pick % count, reply, [bag], true) } else { expect reply.status() == 409 }
    }
    :collect(n) => {
      fits = n * bag <= @remaining()
      expect people.collect("urea", n * scale).status() == if fits { 201 } else { 409 }
      if fits { @bags += n }
    }
    :spread_bags(pick, n) => {
      reply = @spread(people, pick % count, "depot-fertilizer", load("urea", 50 * n * scale, true))
      if n > @bags {
        expect reply.status() == 409
        return
      }

      @bags -= n
      @apply(pick % count, reply, [n * bag], true)
    }
    :halve(pick) => @halve(people, pick % count)
    :combine(pick) => @combine(people, pick % count)
    :cancel_manure(pick) => if not @loads.is_empty() {
      mistake = @loads.remove(pick % @loads.size)
      expect coop.cancel(people.agnes, mistake).status() == 201
      for edit patch in @patches {
        patch.applications.retain(it => it.entry != mistake.text_at("id"))
      }
    }
    :next_season => {
      people.next_season()
      @season += 1
      for edit patch in @patches { patch.crop = "" }
    }
    :crash => {
      kill()
      start([])
    }
  }
}

fn Model.spread(self, people: People, at: Int, action: Str, body: Str) -> Reply {
  people.ann.post(path(@patches[at].id, action), body)
}

fn Model.compare(self, people: People) {
  allowance = people.allowance()
  expect allowance.int_at("remaining_g") - allowance.int_at("overdrawn_g") == @remaining()
  expect allowance.int_at("bags.urea") == max(@remaining(), 0) / 23_000
  expect allowance.int_at("unspread_g") == @bags * bag
  for patch in @patches {
    shown = people.field(patch.id)
    (organic, fertilizer) = (patch.released(@season, false), patch.released(@season, true))
    expect shown.int_at("manure_g") + shown.int_at("beans_g") == organic
    expect shown.int_at("allowance_g") - shown.int_at("excess_g")
      == patch.need() - organic - fertilizer
    expect shown.int_at("recorded_g") == patch.applications.sum(it => it.grams.sum())
  }
}

fn run(steps: [Step]) {
  with_people(people => {
    var model = Model {}
    model.patches.push(Patch {
      id: people.plant(scale * 10_000, "maize"),
      hectares: scale,
      crop: "maize",
    })

    model.patches.push(Patch { id: people.register(scale * 20_000), hectares: 2 * scale })
    for step in steps {
      model.take_step(people, step)
      model.compare(people)
    }
  })
}

test "the server agrees with a plain model of a farm" (steps: Steps) {
  set_time_limit(5m)
  run(steps)
}

// Generated runs are short, and seldom take one load through several divisions and seasons.
test "they still agree after many seasons" {
  set_time_limit(5m)
  var rng = random.new(each(0..8)), steps = List<Step>()
  for _ in 0..150 {
    (pick, n) = (Pick(rng.below(4)), Count(rng.below(4) + 1))
    choices: List<Step> = [
      :plant_maize(pick),
      :plant_maize(pick),
      :plant_beans(pick),
      :manure(pick, n),
      :buy_and_spread(pick),
      :collect(n),
      :spread_bags(pick, n),
      :halve(pick),
      :combine(pick),
      :combine(pick),
      :cancel_manure(pick),
      :next_season,
    ]
    steps.push(choices[rng.below(choices.size)])
  }

  run(steps)
}
