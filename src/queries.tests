// Compares the replies with a plain model of README.md's rules, which uses none of the real code.
import ./in_memory { Server }
import ./settling

// There are few of each, so that random steps often collide. They're in the order of their names,
// and one name begins with another, as keys next to a bookmark may. A work's checksum is its name.
type Site = annex | annex2 | cloud | tape | vault
type Title = atlas | atlas2 | bible
type Content = atlas | atlas2 | bible | blank | junk | page | unreadable
type Point = grid | main | north | robot
type Wanted = Int where 1 <= it <= 6

table Name | text: Str {
  a        | "a"
  ab       | "ab"
  b        | "b"
  d_a      | "d/a"
  d_ab     | "d/ab"
  d_b      | "d/b"
  d_e_a    | "d/e/a"
  e_a      | "e/a"
  e_ab     | "e/ab"
  e_b      | "e/b"
}

// With these, a part can have the name of a main file, or of a part that's in another folder.
table Leaf | text: Str {
  ab       | "ab"
  b        | "b"
  e_a      | "e/a"
}

// One is inside another, and ends as a third does.
table Ignorable | text: Str {
  d             | "d/"
  d_e           | "d/e/"
  e             | "e/"
}

type Rows = Int where 1 <= it <= 3

type Step =
  | declare(Site, Point?, Point?)
  | ignore(Site, Ignorable?, Ignorable?)
  | deposit(Title, Wanted)
  | part(Title, Leaf, Content)
  | withdraw(Title)
  | place(Title, Site, Name)
  | unplace(Title, Site)
  | begin(Site)
  | report(Site, Name, Content)
  | end(Site)  // This leaves the sweep to be settled.
  | abandon(Site)
  | slip(Site, Slip)
  | settle(Site, Rows)
  | finish_settling(Site)
  | wait_40_days
  | wait_50_days

// A scanner's request that's off by one, and has to be rejected.
table Slip        | verb: Str | sweep_error: Int | count_error: Int {
  late_report     | "FILE"    | -1               | 1
  repeated_report | "FILE"    | 0                | 0
  skipped_report  | "FILE"    | 0                | 2
  late_end        | "END"     | -1               | 0
  early_end       | "END"     | 0                | 1
  late_abandon    | "ABANDON" | -1               | 0
}

// ## The model

// A work's files go by their paths, and the main file's is empty.
data Placed {
  name: Text,
  former_name: Text? = none,
  in_sweep: Set<Text> = Set(),      // the files that it had when the latest sweep began
  absent: Map<Text, Text> = Map(),  // each is "missing" or "elsewhere"
}

fn Placed.name_of(self, path: Str) -> Text {
  if path == "" { return @name }
  var steps = @name.split('/').list()
  _ = steps.pop()
  steps.push(path)
  steps.join("/")
}

data Seen { content: Content, day: Int }

data Scan {
  number: Int = 0,
  phase: Text = "idle",
  reports: Int = 0,
  found: Set<Text> = Set(),
  last_ended: Text = "never",
  settled_to: Text = "",  // the last work or file that has been looked at
  is_at_files: Bool = false,
}

data Model {
  day: Int = 0,
  points: Set<(Site, Point)> = Set(),
  ignored: Set<(Site, Ignorable)> = Set(),
  needed: Map<Title, Int> = Map(),  // for each work that's deposited
  parts: Map<(Title, Text), Content> = Map(),
  placed: Map<(Title, Site), Placed> = Map(),
  seen: Map<(Site, Text), Seen> = Map(),
  scans: List<Scan> = Site.all.map(_ => Scan {}),
}

// Returns false if the step has to be rejected.
fn Model.apply(edit self, step: Step) -> Bool {
  match step {
    :declare(site, first, second) => {
      @points.retain(((at, _)) => at != site)
      for point in [first, second].filter_map(point => point) { @points.add((site, point)) }
    }
    :ignore(site, first, second) => {
      @ignored.retain(((at, _)) => at != site)
      for folder in [first, second].filter_map(folder => folder) { @ignored.add((site, folder)) }
    }
    :deposit(title, needed) => {
      if @parts.any((_, content) => content.name == title.name) { return false }
      @needed[title] = needed
    }
    :part(title, leaf, content) => return @add_part(title, leaf.text, content)
    :withdraw(title) => {
      @placed.retain(((work, _), _) => work != title)
      @parts.retain(((work, _), _) => work != title)
      return @needed.swap_remove(title) is not none
    }
    :place(title, site, name) => {
      if @placed.get((title, site)) is some(placed) and placed.name == name.text { return true }
      if not @needed.has(title) { return false }
      var after = copy self
      after.placed[(title, site)] = Placed { name: name.text }
      if after.paths(title).any(path => after.sharer(title, site, path) is not none) {
        return false
      }

      @placed = after.placed
    }
    :unplace(title, site) => return @placed.swap_remove((title, site)) is not none
    :begin(site) => return @begin(site)
    :report(site, name, content) => {
      edit scan = @scans[Int(site)]
      if scan.phase != "open" { return false }
      scan.reports += 1
      scan.found.add(name.text)
      @seen[(site, name.text)] = Seen { content, day: @day }
    }
    :end(site) => {
      edit scan = @scans[Int(site)]
      if scan.phase != "open" { return scan.phase is "settling" | "complete" }
      scan.phase = "settling"
      scan.last_ended = date(@day)
    }
    :abandon(site) => {
      edit scan = @scans[Int(site)]
      if scan.phase != "open" { return false }
      scan.phase = "abandoned"
    }
    :slip(_, _) => return false
    :settle(site, rows) => @settle(site, rows)
    :finish_settling(site) => while @scans[Int(site)].phase == "settling" { @settle(site, 99) }
    :wait_40_days => @day += 40
    :wait_50_days => @day += 50
  }

  true
}

fn date(day: Int) -> Text { "{Moment.epoch() + 24h * day}" }

fn Model.add_part(edit self, title: Title, path: Str, content: Content) -> Bool {
  if @parts.get((title, path)) is some(deposited) { return deposited == content }
  if not @needed.has(title) or content is :unreadable { return false }
  if @needed.any((work, _) => work.name == content.name) { return false }
  var after = copy self
  after.parts[(title, path)] = content
  if @sites(title).any(site => after.sharer(title, site, path) is not none) { return false }
  @parts = after.parts
  true
}

fn Model.paths(self, title: Title) -> List<Text> {
  [Text("")] + Leaf.all.map(leaf => Text(leaf.text)).filter(path => @parts.has((title, path)))
}

fn Model.deposited(self, title: Title, path: Str) -> Content {
  @parts.get((title, path))
    else Content.from_name(title.name)
    else panic("a work's checksum is its name")
}

fn Model.files_named(self, site: Site, name: Str) -> List<(Title, Text)> {
  Title.all.flat_map(title => {
    placed = @placed.get((title, site)) else return List<(Title, Text)>()
    @paths(title).filter(path => placed.name_of(path) == name).map(path => (title, path))
  })
}

// Returns the first work that has another file by this one's name.
fn Model.sharer(self, title: Title, site: Site, path: Str) -> Title? {
  named = @files_named(site, @placed[(title, site)].name_of(path))
  named.first_where(((work, theirs)) => work != title or theirs != path).map(((work, _)) => work)
}

fn Model.reported(self, site: Site) -> List<Text> {
  Name.all.map(name => Text(name.text)).filter(name => @seen.has((site, name)))
}

fn Model.ignored_folders(self, site: Site) -> List<Text> {
  Ignorable.all.filter(folder => @ignored.has((site, folder))).map(folder => Text(folder.text))
}

fn Model.is_ignored(self, site: Site, name: Str) -> Bool {
  @ignored_folders(site).any(folder => name.first_bytes(folder.size) == folder)
}

fn Model.begin(edit self, site: Site) -> Bool {
  Scan { number, phase, last_ended, .. } = copy @scans[Int(site)]
  if phase is "open" | "settling" { return false }
  @scans[Int(site)] = Scan { number: number + 1, phase: "open", last_ended }
  for title in Title.all {
    paths = @paths(title)
    if edit @placed.get((title, site)) is some(placed) { placed.in_sweep = Set.of(paths) }
  }

  true
}

// Settling goes through the location's copies, and then its files, each by name.
fn Model.settle(edit self, site: Site, rows: Int) {
  var scan = @scans[Int(site)]
  if scan.phase != "settling" { return }
  if scan.is_at_files {
    names = @reported(site).filter(name => name > scan.settled_to)
    for name in names.first_items(rows) {
      if not scan.found.has(name) { _ = @seen.swap_remove((site, name)) }
      scan.settled_to = name
    }

    if names.is_empty() { scan.phase = "complete" }
  } else {
    titles = Title.all.filter(title => title.name > scan.settled_to and @placed.has((title, site)))
    var files = 0
    for title in titles {
      if files >= rows { break }
      files += @paths(title).size
      @settle_copy(title, site, scan.found)
      scan.settled_to = title.name
    }

    if titles.is_empty() { scan = Scan { ..scan, is_at_files: true, settled_to: "" } }
  }

  @scans[Int(site)] = scan
}

fn Model.settle_copy(edit self, title: Title, site: Site, found: Set<Text>) {
  var placed = @placed[(title, site)]
  if not placed.in_sweep.has("") { return }
  others = Title.all.filter(other => other != title and @needed.has(other))
  if not found.has(placed.name)
      or others.any(other => @seen[(site, placed.name)].content == @deposited(other, "")) {
    ranked = @found_with(site, found, @deposited(title, ""))
      .filter(name => not @is_ignored(site, name))
      .filter(name => @paths(title).size == 1 or @good_parts(title, site, found, name) > 0)
      .map(name => (-@good_parts(title, site, found, name), name))
      .sorted()
    if ranked.first() is some((minus_good, name))
        and -minus_good >= @good_parts(title, site, found, placed.name) {
      placed.former_name = placed.name
      placed.name = name
    }
  }

  placed.absent = Map()
  for path in placed.in_sweep {
    if found.has(placed.name_of(path)) { continue }
    is_lost = @found_with(site, found, @deposited(title, path)).is_empty()
    placed.absent[path] = if is_lost { "missing" } else { "elsewhere" }
    _ = @seen.swap_remove((site, placed.name_of(path)))
  }

  @placed[(title, site)] = placed
}

fn Model.found_with(self, site: Site, found: Set<Text>, content: Content) -> List<Text> {
  found.keys().filter(name => @seen[(site, name)].content == content)
}

fn Model.good_parts(self, title: Title, site: Site, found: Set<Text>, name: Text) -> Int {
  @paths(title)[1..].count(path => {
    @found_with(site, found, @deposited(title, path)).has(Placed { name }.name_of(path))
  })
}

fn Model.progress(self, site: Site) -> Text {
  scan = @scans[Int(site)]
  "{site.name} {scan.number} {scan.phase} {scan.reports} {scan.last_ended}"
}

fn Model.condition(self, title: Title, site: Site) -> Text {
  if not @placed.has((title, site)) { return "absent" }
  conditions = @paths(title).map(path => @file_condition(title, site, path))
  order = "missing damaged unreadable misfiled elsewhere unverified stale healthy"
  order.words().first_where(word => conditions.has(word)) else panic("it has a main file")
}

fn Model.file_condition(self, title: Title, site: Site, path: Str) -> Text {
  placed = @placed[(title, site)]
  seen =
    @seen.get((site, placed.name_of(path))) else return placed.absent.get(path) else "unverified"
  if seen.content is :unreadable { return "unreadable" }
  if @owner(seen.content) is none { return "damaged" }
  if seen.content != @deposited(title, path) { return "misfiled" }
  if @day - seen.day <= 90 { "healthy" } else { "stale" }
}

fn Model.owner(self, content: Content) -> Title? {
  Title.all.first_where(
    title => @needed.has(title) and @paths(title).any(path => @deposited(title, path) == content)
  )
}

fn Model.files(self, title: Title, site: Site) -> List<Text> {
  @paths(title).map(path => {
    name = @placed[(title, site)].name_of(path)
    "{name} {@deposited(title, path).name} {@file_condition(title, site, path)}"
  })
}

fn Model.sites(self, title: Title) -> List<Site> {
  Site.all.filter(site => @placed.has((title, site)))
}

fn Model.share(self, one: Site, other: Site) -> Bool {
  Point.all.any(point => @points.has((one, point)) and @points.has((other, point)))
}

// Takes out one healthy copy at a time, along with all that a failure could spread to from there.
fn Model.independent(self, title: Title) -> Int {
  var left = @sites(title), count = 0
  while left.find_where(site => @condition(title, site) == "healthy") is some(first) {
    count += 1
    var failed: List<Site> = [left.remove(first)]
    while left.find_where(site => failed.any(other => @share(site, other))) is some(next) {
      failed.push(left.remove(next))
    }
  }

  count
}

fn Model.intact(self, title: Title) -> Int {
  Site.all.count(site => @condition(title, site) is "healthy" | "stale")
}

fn Model.describe(self, title: Title, site: Site, path: Str) -> Text {
  "{site.name} {@placed[(title, site)].name_of(path)} {@file_condition(title, site, path)}"
}

fn Model.summary(self, title: Title) -> Text {
  "independent={@independent(title)} needed={@needed[title]} intact={@intact(title)}"
}

fn Model.work(self, title: Title) -> Text {
  if not @needed.has(title) { return "ERR no_work\n" }
  var reply = "OK {@sites(title).size} {title.name} {@summary(title)}\n"
  for site in @sites(title) {
    placed = @placed[(title, site)]
    reply.add("{site.name} {placed.name} {@condition(title, site)}")
    if @seen.get((site, placed.name)) is some(seen) { reply.add(" seen={date(seen.day)}") }

    if placed.former_name is some(name) { reply.add(" was={name}") }
    reply.add("\n")
  }

  reply
}

fn Model.by_urgency(self) -> List<Title> {
  deposited = Title.all.filter(title => @needed.has(title))
  deposited.sorted_by(title => (@independent(title), @intact(title), -@needed[title]))
}

fn Model.risks(self) -> List<Text> {
  at_risk = @by_urgency().filter(title => @independent(title) < @needed[title])
  at_risk.map(title => "{title.name} {@summary(title)}")
}

fn Model.strays(self, site: Site) -> List<Text> {
  @reported(site).filter_map(name => {
    content = @seen[(site, name)].content
    if @is_ignored(site, name) or not @files_named(site, name).is_empty() { return none }
    line = "{name} {content.checksum()}"
    some(if @owner(content) is some(title) { "{line} matches={title.name}" } else { line })
  })
}

fn Content.checksum(self) -> Str {
  if self is :unreadable { "-" } else { @name }
}

fn Model.repairs(self) -> List<Text> {
  var lines = List<Text>()
  for title in @by_urgency() {
    for site in @sites(title) {
      for path in @paths(title) {
        if @file_condition(title, site, path) is not "healthy" | "stale" | "unverified" {
          lines.push("{title.name} {@describe(title, site, path)} {@advice(title, site, path)}")
        }
      }
    }
  }

  lines
}

fn Model.advice(self, title: Title, site: Site, path: Str) -> Text {
  intact = @sites(title).filter(other => @file_condition(title, other, path) is "healthy" | "stale")
  good = intact.min_by(other => -@seen[(other, @placed[(title, other)].name_of(path))].day)
    else return "no_source"
  if @sharer(title, site, path) is some(other) { return "shares_name {other.name}" }
  "from {@describe(title, good, path)}"
}

// ## The same steps, on the real code

// Returns the reply, if there is one.
fn Server.apply(edit self, step: Step) -> Text {
  match step {
    :declare(site, first, second) =>
      return @ask("LOCATION {site.name} {first?.name else ""} {second?.name else ""}")
    :ignore(site, first, second) =>
      return @ask("IGNORE {site.name} {first?.text else ""} {second?.text else ""}")
    :deposit(title, needed) => return @ask("DEPOSIT {title.name} {title.name} {needed}")
    :part(title, leaf, content) => return @ask("PART {title.name} {leaf.text} {content.checksum()}")
    :withdraw(title) => return @ask("WITHDRAW {title.name}")
    :place(title, site, name) => return @ask("PLACE {title.name} {site.name} {name.text}")
    :unplace(title, site) => return @ask("UNPLACE {title.name} {site.name}")
    :begin(site) => return @ask("BEGIN", :scanner(site.name))
    :report(site, name, content) =>
      return @scan(site.name, "FILE", count_error: 1, file: "{content.checksum()} {name.text}")
    :end(site) => return @scan(site.name, "END")
    :abandon(site) => return @scan(site.name, "ABANDON")
    :slip(site, slip) => return @scan(site.name, slip.verb, slip.sweep_error, slip.count_error)
    :settle(site, rows) => settling.step(edit @state, site.name, rows)
    :finish_settling(site) => while @state.is_settling(site.name) {
      settling.step(edit @state, site.name, 1)
    }
    :wait_40_days => @now += 24h * 40
    :wait_50_days => @now += 24h * 50
  }

  ""
}

// ## The comparison

fn healthy_library() -> List<Step> {
  var steps = Title.all.map(title => Step.deposit(title, 3 + Int(title)))
  for site in Site.all {
    steps.push(:declare(site, none, none))
    for title in Title.all { steps.push(:place(title, site, Name.all[Int(title)])) }

    steps.append(steps_of(:whole_sweep(site, [:atlas, :atlas2, :bible])))
  }

  steps
}

// Single steps seldom add up to a long chain of shared points, to a sweep that finds files under
// each other's names, or to a request that arrives while its own location is being settled.
type Move =
  | one(Step)
  | declare_all([(Point, Point?); 5])
  | spot_check(Site, Name, Content)
  | whole_sweep(Site, contents: [Content?; 3])
  | interrupted_sweep(Site, contents: [Content?; 3], between_steps: [Interruption?; 6])

type Interruption =
  | ignore(Ignorable?, Ignorable?)
  | deposit(Title)
  | part(Title, Leaf, Content)
  | withdraw(Title)
  | place(Title, Name)
  | unplace(Title)
  | begin
  | report(Name, Content)
  | end
  | abandon

fn Interruption.at(self, site: Site) -> Step {
  match self {
    :ignore(first, second) => :ignore(site, first, second)
    :deposit(title) => :deposit(title, 2)
    :part(title, leaf, content) => :part(title, leaf, content)
    :withdraw(title) => :withdraw(title)
    :place(title, name) => :place(title, site, name)
    :unplace(title) => :unplace(title, site)
    :begin => :begin(site)
    :report(name, content) => :report(site, name, content)
    :end => :end(site)
    :abandon => :abandon(site)
  }
}

fn steps_of(move: Move) -> List<Step> {
  match move {
    :one(step) => [step]
    :declare_all(points) => Site.all.map(site => {
      (first, second) = points[Int(site)]
      Step.declare(site, first, second)
    })
    :spot_check(site, name, content) => [:begin(site), :report(site, name, content)]
    :whole_sweep(site, contents) => sweep_steps(site, contents, [])
    :interrupted_sweep(site, contents, between_steps) => sweep_steps(site, contents, between_steps)
  }
}

fn sweep_steps(site: Site, contents: [Content?], between_steps: [Interruption?]) -> List<Step> {
  var steps: List<Step> = [:finish_settling(site), :begin(site)]
  for name in Name.all {
    if contents.get(Int(name)) is some(some(content)) { steps.push(:report(site, name, content)) }
  }

  steps.push(:end(site))
  for between in between_steps {
    if between is some(interruption) { steps.push(interruption.at(site)) }
    steps.push(:settle(site, 1))
  }

  steps + [Step.finish_settling(site)]
}

fn page_of(lines: [Text], size: Int, skip: Int) -> Text {
  shown = lines[min(skip, lines.size)..].first_items(size)
  "OK {shown.size} {lines.size}\n{shown.map(line => "{line}\n").join("")}"
}

// Compares the whole list, and one short page of it.
fn Server.expect_list(edit self, request: Str, lines: [Text], skip: Int) {
  expect @ask(request) == page_of(lines, 100, 0)
  expect @ask("{request} 1 {skip}") == page_of(lines, 1, skip)
}

// A curator works down the list, and copies each source over its bad file. Whatever the list's
// rules are, that has to leave those files healthy, and every other file as it was.
fn Model.expect_harmless(self, repairs_reply: Str) {
  var after = copy self, restored = Set<(Title, Site, Text)>()
  for line in repairs_reply.lines() {
    words = line.words().list()
    [work, location, name, _, "from", source_location, source_name, _] = words else continue
    title = Title.from_name(work) else panic("no such work")
    site = Site.from_name(location) else panic("no such location")
    source = Site.from_name(source_location) else panic("no such location")
    after.seen[(site, name)] = Seen { content: @seen[(source, source_name)].content, day: @day }
    restored.add((title, site, name))
  }

  for (title, site), placed in @placed {
    for path in @paths(title) {
      is_restored = restored.has((title, site, placed.name_of(path)))
      expected = if is_restored { Text("healthy") } else { @file_condition(title, site, path) }
      expect after.file_condition(title, site, path) == expected
    }
  }
}

fn compare(moves: [Move]) { compare_from(healthy_library(), moves.flat_map(steps_of)) }

fn compare_from(library: [Step], steps: [Step]) {
  var server = Server {}, model = Model {}
  for step in library {
    _ = server.apply(step)
    _ = model.apply(step)
  }

  for index, step in steps {
    expect server.apply(step).starts_with("ERR") == not model.apply(step)
    expect server.ask("LOCATIONS").lines()[1..].map(line => line.words().list()[..5].join(" "))
      == Site.all.map(site => model.progress(site))
    server.expect_list("RISKS", model.risks(), index % 3)
    model.expect_harmless(server.ask("REPAIRS"))
    server.expect_list("REPAIRS", model.repairs(), index % 4)
    for site in Site.all {
      server.expect_list("STRAYS {site.name}", model.strays(site), index % 2)
      ignored = model.ignored_folders(site)
      expect server.ask("IGNORED {site.name}").lines().map(line => Text(line))
        == ["OK {ignored.size}"] + ignored
    }

    for title in Title.all { expect server.ask("WORK {title.name}") == model.work(title) }

    for (title, site), _ in model.placed {
      expect server.ask("PARTS {title.name} {site.name}")
        == page_of(model.files(title, site), 100, 0)
    }
  }
}

test "the replies agree with the model after every step" (moves: List<Move>) {
  set_time_limit(120s)
  compare(moves)
}

test "the replies agree with the model while a library is withdrawn and built again" {
  steps = Title.all.map(title => Step.withdraw(title)) + healthy_library()
  compare(steps.map(step => Move.one(step)))
}

test "a chain through all five locations counts as one, whichever link is damaged" {
  chain: Move =
    :declare_all([(:grid, none), (:robot, none), (:main, :north), (:grid, :main), (:north, :robot)])
  compare([chain, :spot_check(each(Site.all), :a, :junk)])
}

// The sweep finds the atlas under the bible's name, and neither of the other works.
test "the replies agree with the model whatever arrives between any two steps of settling" {
  var between_steps: [Interruption?; 6] = [none; 6]
  between_steps[each(0..6)] = each(
    Interruption.withdraw(:atlas),
    :withdraw(:bible),
    :unplace(:atlas2),
    :place(:atlas2, :a),
    :place(:bible, :ab),
    :begin,
    :report(:ab, :atlas2),
    :end,
    :abandon,
  )
  compare([:interrupted_sweep(:annex, [none, none, :atlas], between_steps)])
}

// ## Books

// The atlas is in d/ and the bible in e/, and each has a blank page. atlas2 is one file, at the
// top.
const shelved: [Content?; 10] = [
  :atlas2,
  none,
  none,
  :atlas,
  :page,
  :blank,
  none,
  :bible,
  none,
  :blank,
]

fn book_library() -> List<Step> {
  var steps = Title.all.map(title => Step.deposit(title, 2))
  steps.append([:part(:atlas, :ab, :page), :part(:atlas, :b, :blank), :part(:bible, :b, :blank)])
  for site in Site.all { steps.push(:declare(site, none, none)) }

  for site in [Site.annex, :cloud, :vault] {
    steps.append([
      :place(:atlas, site, :d_a),
      :place(:atlas2, site, :a),
      :place(:bible, site, :e_a),
    ])
    steps.append(sweep_steps(site, shelved, []))
  }

  steps
}

table Folder | names: [Name; 3] {
  top        | [:a, :ab, :b]
  d          | [:d_a, :d_ab, :d_b]
  e          | [:e_a, :e_ab, :e_b]
}

// How a sweep's files differ from those that were shelved.
type Mishap =
  | move_folder(from: Folder, to: Folder, leaves_old: Bool)
  | move_file(from: Name, to: Name, leaves_old: Bool)
  | overwrite(Name, Content?)

// These are all at two locations, so that they often build on each other.
type BookMove =
  | one(at_vault: Bool, Interruption)
  | wait_50_days
  | sweep(
    at_vault: Bool,
    mishaps: [Mishap?; 4],
    after_begin: Interruption?,
    between_steps: [Interruption?; 2],
  )

fn after_mishaps(mishaps: [Mishap?]) -> [Content?; 10] {
  var contents = shelved
  for mishap in mishaps.filter_map(mishap => mishap) {
    match mishap {
      :move_folder(from, to, leaves_old) => for at in 0..3 {
        move_file(edit contents, from.names[at], to.names[at], leaves_old)
      }
      :move_file(from, to, leaves_old) => move_file(edit contents, from, to, leaves_old)
      :overwrite(name, content) => contents[Int(name)] = content
    }
  }

  contents
}

fn move_file(edit contents: [Content?; 10], from: Name, to: Name, leaves_old: Bool) {
  content = contents[Int(from)] else return
  if not leaves_old { contents[Int(from)] = none }
  contents[Int(to)] = content
}

fn book_steps(move: BookMove) -> List<Step> {
  match move {
    :one(at_vault, request) => [request.at(if at_vault { :vault } else { :cloud })]
    :wait_50_days => [:wait_50_days]
    :sweep(at_vault, mishaps, after_begin, between_steps) => {
      site: Site = if at_vault { :vault } else { :cloud }
      var steps = sweep_steps(site, after_mishaps(mishaps), between_steps)
      if after_begin is some(request) { steps.insert(2, request.at(site)) }
      steps
    }
  }
}

test "the replies on books agree with the model after every step" (moves: List<BookMove>) {
  set_time_limit(120s)
  compare_from(book_library(), moves.flat_map(book_steps))
}

test "the replies agree with the model whatever has a main file's name, while there's a spare" {
  (name, spare) = each(
    (Name.a, Mishap.move_file(:a, :d_e_a, leaves_old: true)),
    (:d_a, :move_folder(:d, :top, leaves_old: true)),
  )
  contents = after_mishaps([spare, :overwrite(name, each(Content.all))])
  compare_from(book_library(), sweep_steps(:vault, contents, []))
}

// Both locations have the same mishaps, and only vault ignores anything.
test "the replies on books agree with the model where folders are ignored" (
  first: Ignorable,
  second: Ignorable?,
  sweeps: [[Mishap?; 4]; 2],
) {
  set_time_limit(120s)
  var steps: List<Step> = [:ignore(:vault, first, second)]
  for mishaps in sweeps {
    for site in [Site.cloud, :vault] { steps.append(sweep_steps(site, after_mishaps(mishaps), [])) }
  }

  compare_from(book_library(), steps)
}

// The atlas and the bible have swapped folders, and atlas2 has gone to d/e/.
test "the replies agree with the model if IGNORE arrives between any two steps of settling" {
  var between_steps: [Interruption?; 4] = [none; 4]
  between_steps[each(0..4)] = :ignore(each(Ignorable.all), none)
  contents: [Content?; 10] = [
    none,
    none,
    none,
    :bible,
    none,
    :blank,
    :atlas2,
    :atlas,
    :page,
    :blank,
  ]
  compare_from(book_library(), sweep_steps(:vault, contents, between_steps))
}
