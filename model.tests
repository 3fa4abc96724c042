// Compares the ledger with a plain list of entries, which is added up afresh after every step.
import ./ledger { Ledger, Tool }
import ./loads { Entry, Offset, Percentage, Ratings }

// The numbers are small, so that steps often land on the limit, or just to one side of it.
type Small = Int where -3 <= it <= 3

type Load {
  grams: Int where 0 <= it <= 3,
  x: Small,
  y: Small,
  z: Small,
  own: Int where 0 <= it <= 3,
}

type Pocket = a | b | c

type Step =
  | change(List<Load>, has_c: Bool)
  | pick(Pocket, Load)
  | release(Pocket)
  | release_all
  | limit(Percentage)

type Model {
  tool: List<Load> = [],
  pockets: List<Pocket> = [],
  held: List<(Pocket, Load)> = [],
  share: Percentage = 100,
}

fn Model.limit(self, full_limit: Int) -> Int { full_limit * @share / 100 }

fn Model.sums(self) -> (Int, Int, Int, Int) {
  var grams = 0, x = 0, y = 0, z = 0
  for load in @tool + @held.map(held => held.1) {
    grams += load.grams
    x += load.grams * load.x
    y += load.grams * load.y
    z += load.grams * load.z
  }

  (grams, x, y, z)
}

fn Model.inertia(self) -> Int {
  loads = @tool + @held.map(held => held.1)
  loads.sum(load => load.grams * (load.x.pow(2) + load.y.pow(2)) + load.own)
}

fn Model.emptied(self) -> Model { Model { ..self, held: [] } }

// Returns none if the step is impossible, whatever the ratings.
fn Model.after(self, step: Step) -> Model? {
  match step {
    :change(tool, has_c) => {
      if not @held.is_empty() { return none }
      Model { ..self, tool, pockets: Pocket.all.filter(pocket => has_c or pocket != :c) }
    }
    :pick(pocket, load) => {
      if not @pockets.has(pocket) or @held.any(held => held.0 == pocket) { return none }
      Model { ..self, held: @held + [(pocket, load)] }
    }
    :release(pocket) => {
      if not @held.any(held => held.0 == pocket) { return none }
      Model { ..self, held: @held.filter(held => held.0 != pocket) }
    }
    :release_all => @emptied()
    :limit(share) => Model { ..self, share }
  }
}

fn Model.is_safe(self, full_limit: Int, ratings: Ratings) -> Bool {
  (grams, x, y, z) = @sums()
  if ratings.payload is some(payload) and grams > payload { return false }
  if ratings.inertia is some(most) and @inertia() > most { return false }
  F64(x * x + y * y + z * z).sqrt() <= F64(@limit(full_limit))
}

fn Load.entry(self) -> Entry {
  Entry { grams: @grams, offset: Offset { x: @x, y: @y, z: @z }, own: @own }
}

fn is_taken(edit ledger: Ledger, step: Step) -> Bool {
  match step {
    :change(loads, has_c) => {
      components = List.filled_by(loads.size, index => ("{index}", loads[index].entry()))
      pockets: List<Text> = if has_c { ["a", "b", "c"] } else { ["a", "b"] }
      tool = Tool.new(components, pockets)
      ledger.change_tool(tool) catch _ { return false }
    }
    :pick(pocket, load) => ledger.pick(pocket.name, load.entry()) catch _ { return false }
    :release(pocket) => ledger.release(pocket.name) catch _ { return false }
    :release_all => ledger.release_all()
    :limit(share) => ledger.change_limit(share) catch _ { return false }
  }

  true
}

type SmallLimit = Int where 0 <= it <= 15
type SmallInertia = Int where 0 <= it <= 60

test "the ledger agrees with a plain list" (
  limit: SmallLimit,
  payload: SmallLimit?,
  inertia: SmallInertia?,
  steps: List<Step>,
) {
  ratings = each(Ratings {}, Ratings { payload, inertia })
  var ledger = Ledger.new(limit, ratings), model = Model {}
  for step in [Step.change([], has_c: true)] + steps {
    if model.after(step) is some(next)
        and next.is_safe(limit, ratings)
        and next.emptied().is_safe(limit, ratings) {
      expect is_taken(edit ledger, step)
      model = next
    } else {
      expect not is_taken(edit ledger, step)
    }

    (grams, x, y, z) = model.sums()
    moment = ledger.totals.moment
    expect ledger.totals.grams == grams and moment.x == x and moment.y == y and moment.z == z
    expect ledger.totals.inertia.to_int() == model.inertia()
    expect ledger.limit == model.limit(limit) and model.is_safe(limit, ratings)
  }
}
