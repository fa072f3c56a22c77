// Compares the reports with a plain model of README.md's rules, which uses none of the real code.
import ./access { Role }
import ./commands
import ./health
import ./protocol
import ./scanning
import ./settling

// There are few of each, so that random steps often collide. A work's checksum is its name.
type Site = annex | cloud | vault
type Title = atlas | bible
type Name = a | b | c
type Content = atlas | bible | junk | unreadable
type Point = main | robot

type Step =
  | declare(Site, Point?, Point?)
  | place(Title, Site, Name)
  | unplace(Title, Site)
  | report(Site, Name, Content)  // This begins a sweep, unless one is open.
  | end(Site)
  | abandon(Site)
  | wait_50_days

const needed = 2

// ## The model

data Placed { name: Name, is_in_sweep: Bool = false, is_missing: Bool = false }
data Seen { content: Content, day: Int }

data Model {
  day: Int = 0,
  points: Set<(Site, Point)> = Set(),
  placed: Map<(Title, Site), Placed> = Map(),
  seen: Map<(Site, Name), Seen> = Map(),
  open_sweeps: Map<Site, Set<Name>> = Map(),
}

fn Model.apply(edit self, step: Step) {
  match step {
    :declare(site, first, second) => {
      @points.retain(((at, _)) => at != site)
      for point in [first, second].filter_map(point => point) { @points.add((site, point)) }
    }
    :place(title, site, name) => {
      is_taken = @placed.any(((_, at), other) => at == site and other.name == name)
      if not is_taken { @placed[(title, site)] = Placed { name } }
    }
    :unplace(title, site) => _ = @placed.swap_remove((title, site))
    :report(site, name, content) => {
      @begin(site)
      @open_sweeps.get_or_insert(site, Set()).add(name)
      @seen[(site, name)] = Seen { content, day: @day }
    }
    :end(site) => @end(site)
    :abandon(site) => _ = @open_sweeps.swap_remove(site)
    :wait_50_days => @day += 50
  }
}

fn Model.begin(edit self, site: Site) {
  if @open_sweeps.has(site) { return }
  @open_sweeps[site] = Set()
  for title in Title.all {
    if edit @placed.get((title, site)) is some(placed) { placed.is_in_sweep = true }
  }
}

fn Model.end(edit self, site: Site) {
  @begin(site)
  found = @open_sweeps.swap_remove(site) else panic("it has begun")
  @seen.retain(((at, name), _) => at != site or found.has(name))
  for title in Title.all {
    var placed = @placed.get((title, site)) else continue
    if not placed.is_in_sweep { continue }
    if @condition(title, site) is "missing" | "unverified" | "misfiled" {
      matching = Name.all.filter(name => @seen.get((site, name))?.content.name == some(title.name))
      placed.name = matching.first() else placed.name
    }

    placed.is_missing = not found.has(placed.name)
    @placed[(title, site)] = placed
  }
}

fn Model.condition(self, title: Title, site: Site) -> Text {
  placed = @placed.get((title, site)) else return "absent"
  seen = @seen.get((site, placed.name))
    else return if placed.is_missing { "missing" } else { "unverified" }
  match seen.content {
    :unreadable => "unreadable"
    :junk => "damaged"
    _ if seen.content.name != title.name => "misfiled"
    else => if @day - seen.day <= 90 { "healthy" } else { "stale" }
  }
}

fn Model.sites(self, title: Title) -> List<Site> {
  Site.all.filter(site => @placed.has((title, site)))
}

fn Model.share(self, one: Site, other: Site) -> Bool {
  Point.all.any(point => @points.has((one, point)) and @points.has((other, point)))
}

// With three sites, a chain has one link in the middle at most.
fn Model.independent(self, title: Title) -> Int {
  sites = @sites(title)
  healthy = sites.filter(site => @condition(title, site) == "healthy")
  healthy.count(site => healthy.all(other => {
    Int(other) >= Int(site) or not sites.any(link => @share(site, link) and @share(link, other))
  }))
}

fn Model.intact(self, title: Title) -> Int {
  Site.all.count(site => @condition(title, site) is "healthy" | "stale")
}

fn Model.describe(self, title: Title, site: Site) -> Text {
  "{site.name} {@placed[(title, site)].name.name} {@condition(title, site)}"
}

fn Model.by_urgency(self) -> List<Title> {
  Title.all.sorted_by(title => (@independent(title), @intact(title)))
}

fn Model.risks(self) -> List<Text> {
  @by_urgency().filter(title => @independent(title) < needed).map(title => {
    "{title.name} independent={@independent(title)} needed={needed} intact={@intact(title)}"
  })
}

fn Model.repairs(self) -> List<Text> {
  var lines = List<Text>()
  for title in @by_urgency() {
    intact = @sites(title).filter(site => @condition(title, site) is "healthy" | "stale")
    source = intact.min_by(site => -@seen[(site, @placed[(title, site)].name)].day)
    advice = if source is some(site) { "from {@describe(title, site)}" } else { "no_source" }
    for site in @sites(title) {
      if @condition(title, site) is not "healthy" | "stale" | "unverified" {
        lines.push("{title.name} {@describe(title, site)} {advice}")
      }
    }
  }

  lines
}

// ## The real code, without its network and disk

data Server { state: State = State {}, now: Moment = Moment.epoch() }

fn Server.ask(edit self, line: Str, role: Role = :curator) -> Text {
  match protocol.parse(line, role) {
    :query(query) => run(@state, query, health.recent_window(@now, 24h * 90))
    :command(command) => commands.run_batch(edit @state, [command], role, @now, 99).text
    :end(location, sweep, total) => {
      scanning.end(edit @state, location, sweep, total, @now)
      while @state.is_settling(location) { settling.step(edit @state, location, 1) }
      "OK\n"
    }
  }
}

fn Server.apply(edit self, step: Step) {
  match step {
    :declare(site, first, second) =>
      _ = @ask("LOCATION {site.name} {first?.name else ""} {second?.name else ""}")
    :place(title, site, name) => _ = @ask("PLACE {title.name} {site.name} {name.name}")
    :unplace(title, site) => _ = @ask("UNPLACE {title.name} {site.name}")
    :report(site, name, content) => {
      sweep = @open_sweep(site)
      checksum = if content is :unreadable { "-" } else { content.name }
      line = "FILE {sweep.number} {sweep.reports + 1} {checksum} {name.name}"
      expect @ask(line, :scanner(site.name)) == ""
    }
    :end(site) => {
      sweep = @open_sweep(site)
      _ = @ask("END {sweep.number} {sweep.reports}", :scanner(site.name))
    }
    :abandon(site) => {
      sweep = @open_sweep(site)
      expect @ask("ABANDON {sweep.number}", :scanner(site.name)) == "OK\n"
    }
    :wait_50_days => @now += 24h * 50
  }
}

fn Server.open_sweep(edit self, site: Site) -> Sweep {
  _ = @ask("BEGIN", :scanner(site.name))
  @state.location(site.name).sweep
}

fn Server.list(edit self, line: Str) -> List<Text> { @ask(line).lines()[1..].map(row => Text(row)) }

// ## The comparison

fn healthy_library() -> List<Step> {
  var steps = List<Step>()
  for site in Site.all {
    steps.append([:declare(site, none, none), :place(:atlas, site, :a), :place(:bible, site, :b)])
    steps.append([:report(site, :a, :atlas), :report(site, :b, :bible), :end(site)])
  }

  steps
}

// Single steps seldom add up to a sweep that finds files under each other's names.
type Move = one(Step) | whole_sweep(Site, contents: [Content?; 3])

fn steps_of(move: Move) -> List<Step> {
  match move {
    :one(step) => [step]
    :whole_sweep(site, contents) => {
      reports = Name.all.filter_map(name => some(Step.report(site, name, try contents[Int(name)])))
      reports + [Step.end(site)]
    }
  }
}

test "the reports agree with the model after every step" (moves: List<Move>) {
  var server = Server {}, model = Model {}
  for title in Title.all { _ = server.ask("DEPOSIT {title.name} {title.name} {needed}") }

  for step in healthy_library() + moves.flat_map(steps_of) {
    server.apply(step)
    model.apply(step)
    expect server.list("RISKS") == model.risks()
    expect server.list("REPAIRS") == model.repairs()
    for title in Title.all {
      expect server.list("WORK {title.name}").map(line => line.words().list()[..3].join(" "))
        == model.sites(title).map(site => model.describe(title, site))
    }
  }
}
