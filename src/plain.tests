// A plain version of the whole command, written from SPEC.md, NOTES.md and README.md. It writes a
// cell's two files, and works out what the report should say. It shares no code with the command.
import big { Integer }

// There are few names, so that steps often meet. Some differ only in case, or only after a #.
pub table Name | word: Str {
  lower        | "left"
  upper        | "Left"
  other        | "Öl-2"
  numbered     | "left#2"
}

// A cell's numbers are small multiples of its units, so that steps often land on the limit. In the
// largest units they reach the ends of their ranges, and a moment can outgrow 64 bits.
// There an inertia is far past any rating, unless it's only an entry's own.
pub table Units | grams: Int    | millimetres: Int | inertia: Int {
  smallest      | 1             | 1                | 1
  usual         | 250           | 40               | 400_000
  largest       | 1_431_655_765 | 715_827_882      | 153_722_867_280_912_930
}

pub type Small = Int where -3 <= it <= 3
pub type Few = Int where 0 <= it <= 3
pub data Load { grams: Few, x: Small, y: Small = 0, z: Small = 0, own: Few? = none }
pub data Tool { components: List<Load> where it.size <= 3, missing_pocket: Name? = none }
pub type Share = Int where 0 <= it <= 100
pub type Step = pick(Name, Load) | release(Name) | release_all | change(Name) | limit(Share) | again

// Ways to write a file that mustn't change what it means.
pub table Style | between_words: Str | between_lines: Str {
  tidy          | " "                | "\n"
  windows       | "\t"               | "\r\n"
  commented     | "  "               | " # release-all\n\n  # pocket spare\n "
}

// Each tool has the name at its position in `Name.all`.
pub data Cell {
  limit: Int where 0 <= it <= 9,
  tools: [Tool; 4],
  steps: List<Step>,
  units: Units = :smallest,
  style: Style = :tidy,
  payload: Payload? = none,
  inertia: Inertia? = none,
  is_inertia_first: Bool = false,
}

pub type Payload = Int where 0 <= it <= 12
pub type Inertia = Int where 0 <= it <= 60

fn Cell.wrist_limit(self) -> Int { @limit * @units.grams * @units.millimetres }

fn Cell.wrist_payload(self) -> Int? { (try @payload) * @units.grams }
fn Cell.wrist_inertia(self) -> Int? { (try @inertia) * @units.inertia }

// The steps, with each `again` replaced by the step before it.
fn Cell.written_steps(self) -> List<Step> {
  var steps = List<Step>()
  for step in @steps {
    written = if step is :again { steps.last() else Step.release_all } else { step }
    steps.push(written)
  }

  steps
}

fn Load.words(self, units: Units) -> Text {
  unit = units.millimetres
  ending = @own.map(own => " own {own * units.inertia}") else ""
  "{@grams * units.grams} at {@x * unit} {@y * unit} {@z * unit}{ending}"
}

fn Step.title(self) -> Text {
  match self {
    :pick(pocket, _) => "pick {pocket.word}"
    :release(pocket) => "release {pocket.word}"
    :release_all => "release-all"
    :change(tool) => "change {tool.word}"
    :limit(share) => "limit {share}%"
    :again => panic("it was replaced")
  }
}

fn Style.file(self, lines: [Text]) -> Text {
  lines.map(line => line.replace(" ", @between_words)).join(@between_lines)
}

pub fn Cell.layout_file(self) -> Text {
  var lines: List<Text> = ["limit {@wrist_limit()}"]
  if @wrist_payload() is some(payload) { lines.push("payload {payload}") }
  if @wrist_inertia() is some(inertia) {
    lines.insert(if @is_inertia_first { 1 } else { lines.size }, "inertia {inertia}")
  }

  for name in Name.all {
    tool = @tools[Int(name)]
    lines.push("tool {name.word}")
    for index, load in tool.components {
      lines.push("component {Name.all[index].word} {load.words(@units)}")
    }

    for pocket in Name.all {
      if tool.missing_pocket != pocket { lines.push("pocket {pocket.word}") }
    }
  }

  @style.file(lines)
}

pub fn Cell.sequence_file(self) -> Text {
  @style.file(@written_steps().map(step => {
    if step is :pick(_, load) { "{step.title()} {load.words(@units)}" } else { step.title() }
  }))
}

type Wrist { tool: Tool? = none, held: List<(Name, Load)> = [], share: Share = 100 }
type Impossible { reason: Text }

// What the wrist would carry after the step, whatever the ratings.
fn Wrist.after(self, step: Step, cell: Cell) -> Wrist fails Impossible {
  if step is :pick(pocket, _) | :release(pocket) {
    has_pocket = @tool is some(tool) and tool.missing_pocket != pocket
    if not has_pocket { fail Impossible { reason: "this tool has no such pocket" } }
  }

  match step {
    :pick(pocket, load) => {
      if @holds(pocket) {
        fail Impossible { reason: "that pocket already holds a part" }
      }

      Wrist { ..self, held: @held + [(pocket, load)] }
    }
    :release(pocket) => {
      if not @holds(pocket) { fail Impossible { reason: "that pocket is empty" } }
      Wrist { ..self, held: @held.filter(held => held.0 != pocket) }
    }
    :release_all => Wrist { ..self, held: [] }
    :change(name) => {
      if not @held.is_empty() { fail Impossible { reason: "the tool still holds parts" } }
      Wrist { ..self, tool: cell.tools[Int(name)] }
    }
    :limit(share) => Wrist { ..self, share }
    :again => panic("it was replaced")
  }
}

fn Wrist.holds(self, pocket: Name) -> Bool { @held.any(held => held.0 == pocket) }

// The mass, the moment along x, y and z, and then the inertia, added up afresh.
fn Wrist.sums(self, units: Units) -> [i128; 5] {
  var loads = @held.map(held => held.1)
  if @tool is some(tool) { loads += tool.components }
  unit = i128(units.grams) * units.millimetres
  [
    i128(units.grams) * loads.sum(load => load.grams),
    unit * loads.sum(load => load.grams * load.x),
    unit * loads.sum(load => load.grams * load.y),
    unit * loads.sum(load => load.grams * load.z),
    unit * units.millimetres * loads.sum(load => load.grams * (load.x.pow(2) + load.y.pow(2)))
      + i128(units.inertia) * loads.sum(load => load.own else 0),
  ]
}

fn square(number: i128) -> Integer { Integer.from_i128(number).mul(Integer.from_i128(number)) }

// The least whole number that's no shorter than the vector, found by halving.
pub fn length(x: i128, y: i128, z: i128) -> i128 {
  squared = square(x).add(square(y)).add(square(z))
  var low: i128 = 0, high = x.abs() + y.abs() + z.abs()
  while low < high {
    middle = low + (high - low) / 2
    if square(middle).compare(squared) >= 0 { high = middle } else { low = middle + 1 }
  }

  low
}

type Reading { name: Text, figure: i128, rating: Int }

// The load's figure for each thing that's rated, with that share of the moment's limit.
fn Wrist.readings(self, cell: Cell, share: Share) -> List<Reading> {
  [grams, x, y, z, inertia] = @sums(cell.units)
  all: List<(Text, i128, Int?)> = [
    ("mass", grams, cell.wrist_payload()),
    ("moment", length(x, y, z), Int(i128(cell.wrist_limit()) * share / 100)),
    ("inertia", inertia, cell.wrist_inertia()),
  ]

  all.filter_map(((name, figure, rating)) => Reading { name, figure, rating: try rating })
}

// `column` has one rating's reading after each step.
fn peak_line(column: [Reading]) -> Text {
  peak = column.map(reading => reading.figure).max() else panic("there's always a step 0")
  step = column.find_where(reading => reading.figure == peak) else panic("it's one of them")
  column[step].line("Peak", step)
}

// `column` has the moment after each step, with the limit that was then in force.
fn tightest_line(column: [Reading]) -> Text {
  step = column.find_where(reading => column.all(other => reading.uses_as_much_as(other)))
    else panic("one has the greatest share")
  column[step].line("Tightest", step)
}

// A reading is never over its rating, so where that's 0, its share can be taken as 0 of 1.
fn Reading.uses_as_much_as(self, other: Reading) -> Bool {
  @figure * max(other.rating, 1) >= other.figure * max(@rating, 1)
}

fn Reading.line(self, kind: Str, step: Int) -> Text {
  var percent: i128 = 0
  while percent * @rating < 100 * @figure { percent += 1 }
  "{kind} {@name}: {@figure} at step {step}, {percent}% of {@rating}."
}

// Words each rating that the load passes, if there's any.
fn Wrist.excesses(self, cell: Cell) -> Text? {
  passed = @readings(cell, @share).filter(reading => reading.figure > reading.rating)
  if passed.is_empty() { return none }
  passed
    .map(over => "the {over.name} would be {over.figure}, which is over {over.rating}")
    .join("; ")
}

fn Wrist.take_step(edit self, step: Step, cell: Cell) -> Text {
  next = @after(step, cell) catch impossible { return "refused: {impossible.reason}" }
  if next.excesses(cell) is some(reason) { return "refused: {reason}" }

  emptied = Wrist { ..next, held: [] }
  if emptied.excesses(cell) is some(reason) { return "refused: {reason}, with the tool empty" }

  self = next
  "ok"
}

// The warning that ends the report, if inertia is rated and any line of either file lacks `own`.
fn Cell.own_warning(self) -> Text? {
  var components = List<Load>(), picks = List<Load>()
  for tool in @tools { components += tool.components }
  for step in @written_steps() {
    if step is :pick(_, load) { picks.push(load) }
  }

  if @inertia is none or (components + picks).all(load => load.own is not none) { return none }
  "No own was given for {lacking_own(components)} components and {lacking_own(picks)} picks, so the inertia may be understated."
}

fn lacking_own(loads: [Load]) -> Text { "{loads.count(load => load.own is none)} of {loads.size}" }

// The report's lines, with one space between words. A sequence with no steps gets no report.
pub fn Cell.expected_lines(self) -> List<Text> {
  if @steps.is_empty() { return [] }

  var wrist = Wrist {}, history = List<List<Reading>>(), moments = List<Reading>()
  payload_note = @wrist_payload().map(most => " Its payload is {most}.") else ""
  inertia_note = @wrist_inertia().map(most => " Its inertia limit is {most} g*mm^2.") else ""
  var lines: List<Text> = [
    "Masses are in g and moments in g*mm. The wrist's limit is {@wrist_limit()}.{payload_note}{inertia_note}",
    if @inertia is none {
      "# step mass x y z moment result"
    } else {
      "# step mass x y z moment inertia result"
    },
  ]

  for number, step in [Step.change(Name.all[0])] + @written_steps() {
    outcome = wrist.take_step(step, self)
    [grams, x, y, z, inertia] = wrist.sums(@units)
    ending = if @inertia is none { outcome } else { "{inertia} {outcome}" }
    lines.push("{number} {step.title()} {grams} {x} {y} {z} {length(x, y, z)} {ending}")
    history.push(wrist.readings(self, share: 100))
    moments += wrist.readings(self, wrist.share).filter(reading => reading.name == "moment")
  }

  if @payload is not none or @inertia is not none {
    for at, first in history[0] {
      lines.push(peak_line(history.map(readings => readings[at])))
      if first.name == "moment" and moments.any(moment => moment.rating < @wrist_limit()) {
        lines.push(tightest_line(moments))
      }
    }
  }

  if @own_warning() is some(warning) { lines.push(warning) }
  lines
}

pub fn has_refusal(lines: [Text]) -> Bool { lines.any(line => line.contains("refused")) }

pub fn without_padding(report: Str) -> List<Text> {
  report.lines().map(line => line.words().list().join(" "))
}
