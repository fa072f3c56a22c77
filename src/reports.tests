// Compares the reports with a plain model of README.md's rules, which uses none of the real code.
import ./access { Role }
import ./commands
import ./health
import ./protocol
import ./scanning
import ./settling

// There are few of each, so that random steps often collide. They're in the order of their names,
// and one name begins with another, as keys next to a bookmark may. A work's checksum is its name.
type Site = annex | annex2 | cloud | tape | vault
type Title = atlas | atlas2 | bible
type Name = a | ab | b
type Content = atlas | atlas2 | bible | junk | unreadable
type Point = grid | main | north | robot
type Wanted = Int where 1 <= it <= 6

type Step =
  | declare(Site, Point?, Point?)
  | deposit(Title, Wanted)
  | withdraw(Title)
  | place(Title, Site, Name)
  | unplace(Title, Site)
  | report(Site, Name, Content)  // This begins a sweep, unless one is open.
  | end(Site)
  | abandon(Site)
  | wait_40_days
  | wait_50_days

// ## The model

data Placed {
  name: Name,
  former_name: Name? = none,
  is_in_sweep: Bool = false,
  is_missing: Bool = false,
}

data Seen { content: Content, day: Int }

data Model {
  day: Int = 0,
  points: Set<(Site, Point)> = Set(),
  needed: Map<Title, Int> = Map(),  // for each work that's deposited
  placed: Map<(Title, Site), Placed> = Map(),
  seen: Map<(Site, Name), Seen> = Map(),
  open_sweeps: Map<Site, Set<Name>> = Map(),
}

fn Model.apply(edit self, step: Step) {
  match step {
    :declare(site, first, second) => {
      @points.retain(((at, _)) => at != site)
      for point in [first, second].filter_map(point => point) { @points.add((site, point)) }
    }
    :deposit(title, needed) => @needed[title] = needed
    :withdraw(title) => {
      _ = @needed.swap_remove(title)
      @placed.retain(((work, _), _) => work != title)
    }
    :place(title, site, name) => {
      is_taken = @placed.any(((_, at), other) => at == site and other.name == name)
      if @needed.has(title) and not is_taken { @placed[(title, site)] = Placed { name } }
    }
    :unplace(title, site) => _ = @placed.swap_remove((title, site))
    :report(site, name, content) => {
      @begin(site)
      @open_sweeps.get_or_insert(site, Set()).add(name)
      @seen[(site, name)] = Seen { content, day: @day }
    }
    :end(site) => @end(site)
    :abandon(site) => _ = @open_sweeps.swap_remove(site)
    :wait_40_days => @day += 40
    :wait_50_days => @day += 50
  }
}

fn Model.begin(edit self, site: Site) {
  if @open_sweeps.has(site) { return }
  @open_sweeps[site] = Set()
  for title in Title.all {
    if edit @placed.get((title, site)) is some(placed) { placed.is_in_sweep = true }
  }
}

fn Model.end(edit self, site: Site) {
  @begin(site)
  found = @open_sweeps.swap_remove(site) else panic("it has begun")
  @seen.retain(((at, name), _) => at != site or found.has(name))
  for title in Title.all {
    var placed = @placed.get((title, site)) else continue
    if not placed.is_in_sweep { continue }
    if @condition(title, site) is "missing" | "unverified" | "misfiled" {
      matching = Name.all.filter(name => @seen.get((site, name))?.content.name == some(title.name))
      if matching.first() is some(name) {
        placed.former_name = placed.name
        placed.name = name
      }
    }

    placed.is_missing = not found.has(placed.name)
    @placed[(title, site)] = placed
  }
}

fn Model.condition(self, title: Title, site: Site) -> Text {
  placed = @placed.get((title, site)) else return "absent"
  seen = @seen.get((site, placed.name))
    else return if placed.is_missing { "missing" } else { "unverified" }
  if seen.content is :unreadable { return "unreadable" }
  owner = @owner(seen.content) else return "damaged"
  if owner != title { return "misfiled" }
  if @day - seen.day <= 90 { "healthy" } else { "stale" }
}

fn Model.owner(self, content: Content) -> Title? {
  Title.all.first_where(title => title.name == content.name and @needed.has(title))
}

fn Model.sites(self, title: Title) -> List<Site> {
  Site.all.filter(site => @placed.has((title, site)))
}

fn Model.share(self, one: Site, other: Site) -> Bool {
  Point.all.any(point => @points.has((one, point)) and @points.has((other, point)))
}

// Takes out one healthy copy at a time, along with all that a failure could spread to from there.
fn Model.independent(self, title: Title) -> Int {
  var left = @sites(title), count = 0
  while left.find_where(site => @condition(title, site) == "healthy") is some(first) {
    count += 1
    var failed: List<Site> = [left.remove(first)]
    while left.find_where(site => failed.any(other => @share(site, other))) is some(next) {
      failed.push(left.remove(next))
    }
  }

  count
}

fn Model.intact(self, title: Title) -> Int {
  Site.all.count(site => @condition(title, site) is "healthy" | "stale")
}

fn Model.describe(self, title: Title, site: Site) -> Text {
  "{site.name} {@placed[(title, site)].name.name} {@condition(title, site)}"
}

fn Model.summary(self, title: Title) -> Text {
  "independent={@independent(title)} needed={@needed[title]} intact={@intact(title)}"
}

fn Model.work(self, title: Title) -> Text {
  if not @needed.has(title) { return "ERR no_work\n" }
  var reply = "OK {@sites(title).size} {title.name} {@summary(title)}\n"
  for site in @sites(title) {
    placed = @placed[(title, site)]
    reply.add(@describe(title, site))
    if @seen.get((site, placed.name)) is some(seen) {
      reply.add(" seen={Moment.epoch() + 24h * seen.day}")
    }

    if placed.former_name is some(name) { reply.add(" was={name.name}") }
    reply.add("\n")
  }

  reply
}

fn Model.by_urgency(self) -> List<Title> {
  deposited = Title.all.filter(title => @needed.has(title))
  deposited.sorted_by(title => (@independent(title), @intact(title), -@needed[title]))
}

fn Model.risks(self) -> List<Text> {
  at_risk = @by_urgency().filter(title => @independent(title) < @needed[title])
  at_risk.map(title => "{title.name} {@summary(title)}")
}

fn Model.strays(self, site: Site) -> List<Text> {
  Name.all.filter_map(name => {
    content = (try @seen.get((site, name))).content
    if @placed.any(((_, at), placed) => at == site and placed.name == name) { return none }
    line = "{name.name} {content.checksum()}"
    some(if @owner(content) is some(title) { "{line} matches={title.name}" } else { line })
  })
}

fn Content.checksum(self) -> Str {
  if self is :unreadable { "-" } else { @name }
}

fn Model.repairs(self) -> List<Text> {
  var lines = List<Text>()
  for title in @by_urgency() {
    intact = @sites(title).filter(site => @condition(title, site) is "healthy" | "stale")
    source = intact.min_by(site => -@seen[(site, @placed[(title, site)].name)].day)
    advice = if source is some(site) { "from {@describe(title, site)}" } else { "no_source" }
    for site in @sites(title) {
      if @condition(title, site) is not "healthy" | "stale" | "unverified" {
        lines.push("{title.name} {@describe(title, site)} {advice}")
      }
    }
  }

  lines
}

// ## The real code, without its network and disk

data Server { state: State = State {}, now: Moment = Moment.epoch() }

fn Server.ask(edit self, line: Str, role: Role = :curator) -> Text {
  match protocol.parse(line, role) {
    :query(query) => run(@state, query, health.recent_window(@now, 24h * 90)) catch reason {
      "ERR {reason.name}\n"
    }
    :command(command) => commands.run_batch(edit @state, [command], role, @now, 99).text
    :end(location, sweep, total) => {
      scanning.end(edit @state, location, sweep, total, @now)
      while @state.is_settling(location) { settling.step(edit @state, location, 1) }
      "OK\n"
    }
  }
}

fn Server.apply(edit self, step: Step) {
  match step {
    :declare(site, first, second) =>
      _ = @ask("LOCATION {site.name} {first?.name else ""} {second?.name else ""}")
    :deposit(title, needed) => _ = @ask("DEPOSIT {title.name} {title.name} {needed}")
    :withdraw(title) => _ = @ask("WITHDRAW {title.name}")
    :place(title, site, name) => _ = @ask("PLACE {title.name} {site.name} {name.name}")
    :unplace(title, site) => _ = @ask("UNPLACE {title.name} {site.name}")
    :report(site, name, content) => {
      sweep = @open_sweep(site)
      line = "FILE {sweep.number} {sweep.reports + 1} {content.checksum()} {name.name}"
      expect @ask(line, :scanner(site.name)) == ""
    }
    :end(site) => {
      sweep = @open_sweep(site)
      _ = @ask("END {sweep.number} {sweep.reports}", :scanner(site.name))
    }
    :abandon(site) => {
      sweep = @open_sweep(site)
      expect @ask("ABANDON {sweep.number}", :scanner(site.name)) == "OK\n"
    }
    :wait_40_days => @now += 24h * 40
    :wait_50_days => @now += 24h * 50
  }
}

fn Server.open_sweep(edit self, site: Site) -> Sweep {
  _ = @ask("BEGIN", :scanner(site.name))
  @state.location(site.name).sweep
}

// ## The comparison

fn healthy_library() -> List<Step> {
  var steps = Title.all.map(title => Step.deposit(title, 3 + Int(title)))
  for site in Site.all {
    steps.push(:declare(site, none, none))
    for title in Title.all { steps.push(:place(title, site, Name.all[Int(title)])) }

    steps.append(steps_of(:whole_sweep(site, [:atlas, :atlas2, :bible])))
  }

  steps
}

// Single steps seldom add up to a long chain of shared points, or to a sweep that finds files under
// each other's names.
type Move =
  | one(Step)
  | declare_all([(Point, Point?); 5])
  | whole_sweep(Site, contents: [Content?; 3])

fn steps_of(move: Move) -> List<Step> {
  match move {
    :one(step) => [step]
    :declare_all(points) => Site.all.map(site => {
      (first, second) = points[Int(site)]
      Step.declare(site, first, second)
    })
    :whole_sweep(site, contents) => {
      reports = Name.all.filter_map(name => some(Step.report(site, name, try contents[Int(name)])))
      reports + [Step.end(site)]
    }
  }
}

fn page_of(lines: [Text], size: Int, skip: Int) -> Text {
  shown = lines[min(skip, lines.size)..].first_items(size)
  "OK {shown.size} {lines.size}\n{shown.map(line => "{line}\n").join("")}"
}

// Compares the whole list, and one short page of it.
fn Server.expect_list(edit self, request: Str, lines: [Text], skip: Int) {
  expect @ask(request) == page_of(lines, 100, 0)
  expect @ask("{request} 1 {skip}") == page_of(lines, 1, skip)
}

fn compare(moves: [Move]) {
  var server = Server {}, model = Model {}
  for step in healthy_library() {
    server.apply(step)
    model.apply(step)
  }

  for index, step in moves.flat_map(steps_of) {
    server.apply(step)
    model.apply(step)
    server.expect_list("RISKS", model.risks(), index % 3)
    server.expect_list("REPAIRS", model.repairs(), index % 4)
    for site in Site.all {
      server.expect_list("STRAYS {site.name}", model.strays(site), index % 2)
    }

    for title in Title.all { expect server.ask("WORK {title.name}") == model.work(title) }
  }
}

test "the reports agree with the model after every step" (moves: List<Move>) {
  set_time_limit(120s)
  compare(moves)
}

test "the reports agree with the model while a library is withdrawn and built again" {
  steps = Title.all.map(title => Step.withdraw(title)) + healthy_library()
  compare(steps.map(step => Move.one(step)))
}

test "a chain through all five locations counts as one, whichever link is damaged" {
  chain: Move =
    :declare_all([(:grid, none), (:robot, none), (:main, :north), (:grid, :main), (:north, :robot)])
  compare([chain, :one(:report(each(Site.all), :a, :junk))])
}
