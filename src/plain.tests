// A slow, plain version of SPEC.md and NOTES.md, which shares no code with the program. With so few
// names and values, ties, repeats and moves between models are common.
import server/scenarios { CommandResult }

// Names are declared in byte order, which isn't the order of the alphabet.
pub table Pump | text: Str {
  qx           | "QX"
  px           | "px"
}

pub table Site | text: Str   | shown: Str {
  weir         | "Weir"      | "Weir"
  dam          | "north dam" | `"north dam"`
  well         | "well"      | "well"
}

const setting_names: List<Text> = ["Z", "a", "ab"]

// Each pattern is listed with the names that it covers.
pub table Pattern | text: Str | covers: Choice {
  everything      | "*"       | [true, true, true]
  inner_star      | "*b"      | [false, false, false]
  z               | "Z"       | [true, false, false]
  a               | "a"       | [false, true, false]
  from_a          | "a*"      | [false, true, true]
  from_ab         | "ab*"     | [false, false, true]
}

pub type Patterns = List<Pattern> where it.size <= 2

pub type Value = unset | low | high
pub type Config = [Value; 3]
pub type Choice = [Bool; 3]
pub type Small = Int where 0 <= it <= 4
pub data Reading { site: Site, pump: Pump, config: Config }
pub type Readings = List<Reading> where it.size <= 3

pub type Request =
  | init
  | approve(Pump, Config)
  | retire(Pump, Small)
  | report(Reading)
  | load(Readings)
  | protect(Pump, Patterns)
  | unprotect(Pump, Patterns)
  | pin(Site, Config)
  | unpin(Site, Choice)
  | drop(Pump)
  | compact

pub type Question =
  | generations(Pump?)
  | show(Pump, Int)
  | matches(Pump?)
  | plan(Site)
  | exceptions(Pump?)

// Settings are given backwards, so that the program has to sort them.
fn given_settings(config: Config) -> List<(Text, Value)> {
  var given = List<(Text, Value)>()
  for i, value in reverse config {
    if value != :unset { given.push((setting_names[i], value)) }
  }

  given
}

fn as_arguments(config: Config) -> Text {
  given_settings(config).map(((name, value)) => " {name}={value}").join("")
}

fn chosen(words: [Text], choice: [Bool]) -> List<Text> {
  var picked = List<Text>()
  for i, word in words {
    if choice[i] { picked.push(word) }
  }

  picked
}

fn as_words(words: [Text]) -> Text { words.map(word => " '{word}'").join("") }

fn texts(patterns: [Pattern]) -> List<Text> { patterns.map(pattern => "{pattern.text}") }

fn as_json(reading: Reading) -> Text {
  settings =
    given_settings(reading.config).map(((name, value)) => "\"{name}\":\"{value}\"").join(",")
  "\{\"device\":\"{reading.site.text}\",\"model\":\"{reading.pump.text}\",\"settings\":\{{settings}}}\n"
}

pub fn Request.arguments(self) -> Text {
  match self {
    :init => "init"
    :approve(pump, config) => "approve {pump.text}{as_arguments(config)}"
    :retire(pump, number) => "retire {pump.text} {number}"
    :report(Reading { site, pump, config }) =>
      "report {pump.text} '{site.text}'{as_arguments(config)}"
    :load(_) => "load -"
    :protect(pump, patterns) => "protect {pump.text}{as_words(texts(patterns))}"
    :unprotect(pump, patterns) => "unprotect {pump.text}{as_words(texts(patterns))}"
    :pin(site, config) => "pin '{site.text}'{as_arguments(config)}"
    :unpin(site, choice) => "unpin '{site.text}'{as_words(chosen(setting_names, choice))}"
    :drop(pump) => "drop {pump.text}"
    :compact => "compact"
  }
}

pub fn Request.input(self) -> Text {
  :load(readings) = self else return ""
  readings.map(as_json).join("")
}

pub fn Question.arguments(self) -> Text {
  match self {
    :generations(pump) => "generations {pump?.text else ""}"
    :show(pump, number) => "show {pump.text} {number}"
    :matches(pump) => "matches {pump?.text else ""}"
    :plan(site) => "plan '{site.text}'"
    :exceptions(pump) => "exceptions {pump?.text else ""}"
  }
}

const blank: Config = [:unset; 3]

data Baseline { pump: Pump, number: Int, config: Config, is_retired: Bool = false }

pub type PlainStore {
  baselines: List<Baseline> = [],
  ever_approved: List<Pump> = [],
  readings: Map<Site, Reading> = Map(),
  pins: [Config; 3] = [blank; 3],
  protected: Set<(Pump, Pattern)> = Set(),
}

pub fn PlainStore.new() -> PlainStore { PlainStore {} }

fn printed(stdout: Text) -> CommandResult { CommandResult { stdout } }

fn refused(message: Str, exit_code: Int = 1) -> CommandResult {
  CommandResult { exit_code, stderr: "baselines: {message}\n" }
}

fn missing(operand: Str) -> CommandResult {
  refused("{operand}: give at least one (see --help)", exit_code: 2)
}

pub fn PlainStore.run(edit self, request: Request) -> CommandResult {
  match request {
    :init => printed("the store is ready\n")
    :approve(pump, config) => @approve(pump, config)
    :retire(pump, number) => {
      at = @find(pump, number) else return refused("there's no {pump.text} generation {number}")
      @baselines[at].is_retired = true
      printed("{pump.text} generation {number} is retired\n")
    }
    :report(reading) => @load([reading])
    :load(readings) => @load(readings)
    :protect(pump, patterns) => @change_patterns(pump, patterns, is_adding: true)
    :unprotect(pump, patterns) => @change_patterns(pump, patterns, is_adding: false)
    :pin(site, config) => @pin(site, config)
    :unpin(site, choice) => @unpin(site, choice)
    :drop(pump) => @drop(pump)
    :compact => printed("the store is compacted\n")
  }
}

fn PlainStore.approve(edit self, pump: Pump, config: Config) -> CommandResult {
  if config.all(value => value == :unset) {
    return refused("a generation needs at least one setting")
  }

  if clash(@patterns_of(pump), config) is some(name) {
    return refused("{name} is protected for {pump.text}")
  }

  newest = @baselines.last_where(baseline => baseline.pump == pump)
  if not (newest is some(same) and same.config == config and not same.is_retired) {
    @ever_approved.push(pump)
    @baselines.push(Baseline { pump, number: @last_number(pump), config })
  }

  printed("{pump.text} generation {@last_number(pump)} is approved\n")
}

fn PlainStore.load(edit self, readings: [Reading]) -> CommandResult {
  for i, reading in readings {
    if readings[..i].any(earlier => earlier.site == reading.site) {
      return refused("line {i + 1}: {reading.site.shown} is given twice", exit_code: 2)
    }
  }

  var moves = ""
  for reading in readings {
    if @readings.get(reading.site) is some(earlier) and earlier.pump != reading.pump {
      moves.add(
        "{reading.site.shown}: model changed from {earlier.pump.text} to {reading.pump.text}"
      )
      moves.add(@line_end(reading.site, "unpinned"))
      @pins[Int(reading.site)] = blank
    }

    @readings[reading.site] = reading
  }

  printed(moves + readings.map(reading => @match_line(reading)).join(""))
}

fn PlainStore.change_patterns(
  edit self,
  pump: Pump,
  patterns: [Pattern],
  is_adding: Bool,
) -> CommandResult {
  if patterns.is_empty() { return missing("PATTERNS") }
  if patterns is [first, second] and first == second {
    return refused("{first.text} is given twice", exit_code: 2)
  }

  if @count(pump) == 0 { return refused("{pump.text} has no generation") }
  if is_adding and @obstacle(pump, patterns) is some(reason) {
    return refused("can't protect {reason}")
  }

  for pattern in patterns {
    if is_adding {
      @protected.add((pump, pattern))
    } else {
      @protected.swap_remove((pump, pattern))
    }
  }

  printed(@pattern_list(pump))
}

fn PlainStore.obstacle(self, pump: Pump, patterns: [Pattern]) -> Text? {
  for baseline in @baselines {
    if baseline.pump != pump or baseline.is_retired { continue }
    if clash(patterns, baseline.config) is some(name) {
      return "{name}: {pump.text} generation {baseline.number} sets it"
    }
  }

  for reading in @readings_of(pump) {
    if clash(patterns, @pins[Int(reading.site)]) is some(name) {
      return "{name}: it's pinned on {reading.site.shown}"
    }
  }

  none
}

fn clash(patterns: [Pattern], config: Config) -> Text? {
  for i, name in setting_names {
    if config[i] != :unset and patterns.any(pattern => pattern.covers[i]) { return name }
  }

  none
}

fn PlainStore.patterns_of(self, pump: Pump) -> List<Pattern> {
  Pattern.all.filter(pattern => @protected.has((pump, pattern)))
}

fn PlainStore.pattern_list(self, pump: Pump) -> Text {
  lines = @patterns_of(pump).map(pattern => "  {pattern.text}\n")
  "{pump.text}: {lines.size} protected\n" + lines.join("")
}

fn PlainStore.pin(edit self, site: Site, config: Config) -> CommandResult {
  if config == blank { return missing("SETTINGS") }
  reading = @readings.get(site) else return refused("{site.shown} hasn't reported")
  if clash(@patterns_of(reading.pump), config) is some(name) {
    return refused("{name} is protected for {reading.pump.text}")
  }

  for i, value in config {
    if value != :unset { @pins[Int(site)][i] = value }
  }

  printed(@pin_list(site))
}

fn PlainStore.unpin(edit self, site: Site, choice: Choice) -> CommandResult {
  if not choice.has(true) { return missing("NAMES") }
  if not @readings.has(site) { return refused("{site.shown} hasn't reported") }
  for i, is_chosen in choice {
    if is_chosen { @pins[Int(site)][i] = :unset }
  }

  printed(@pin_list(site))
}

fn PlainStore.drop(edit self, pump: Pump) -> CommandResult {
  baselines = @baselines.filter(baseline => baseline.pump == pump)
  readings = @readings_of(pump)
  if baselines.is_empty() and readings.is_empty() { return refused("there's no model {pump.text}") }
  if baselines.first_where(baseline => not baseline.is_retired) is some(active) {
    return refused("can't drop {pump.text}: generation {active.number} is active")
  }

  @baselines.retain(baseline => baseline.pump != pump)
  for pattern in Pattern.all { @protected.swap_remove((pump, pattern)) }
  for reading in readings {
    _ = @readings.swap_remove(reading.site)
    @pins[Int(reading.site)] = blank
  }

  generations = if baselines.size == 1 { "1 generation" } else { "{baselines.size} generations" }
  devices = if readings.size == 1 { "1 device" } else { "{readings.size} devices" }
  printed("{pump.text} is dropped: {generations}, {devices}\n")
}

fn PlainStore.pin_count(self, site: Site) -> Int { given_settings(@pins[Int(site)]).size }

fn PlainStore.pin_list(self, site: Site) -> Text {
  "{site.shown}: {@pin_count(site)} pinned\n" + listed(@pins[Int(site)])
}

fn PlainStore.line_end(self, site: Site, word: Str) -> Text {
  if @pin_count(site) == 0 { "\n" } else { ", {@pin_count(site)} {word}\n" }
}

// Every way of looking at the store, including at dropped generations and at the next one.
pub fn PlainStore.questions(self) -> List<Question> {
  var questions: List<Question> = [:generations(none), :matches(none), :exceptions(none)]
  for pump in Pump.all {
    questions.append([:generations(pump), :matches(pump), :exceptions(pump)])
    for number in 1..=@last_number(pump) + 1 { questions.push(:show(pump, number)) }
  }

  for site in Site.all { questions.push(:plan(site)) }
  questions
}

pub fn PlainStore.answer(self, question: Question) -> CommandResult {
  match question {
    :generations(only) =>
      @list(only, pump => @baselines.filter(baseline => baseline.pump == pump).map(heading))
    :show(pump, number) => {
      at = @find(pump, number) else return refused("there's no {pump.text} generation {number}")
      printed(heading(@baselines[at]) + listed(@baselines[at].config))
    }
    :matches(only) => @list(only, pump => @readings_of(pump).map(reading => @match_line(reading)))
    :plan(site) => {
      reading = @readings.get(site) else return refused("{site.shown} hasn't reported")
      best = @nearest(reading) else return refused("{reading.pump.text} has no active generation")
      printed(@match_line(reading) + @steps(reading, best).join(""))
    }
    :exceptions(only) => @list(only, pump => {
      pinned = @readings_of(pump).filter(reading => @pin_count(reading.site) > 0)
      own = if @patterns_of(pump).is_empty() { "" } else { @pattern_list(pump) }
      [own + pinned.map(reading => @pin_list(reading.site)).join("")]
    })
  }
}

fn PlainStore.list(self, only: Pump?, lines: fn(Pump) -> List<Text>) -> CommandResult {
  pump = only else return printed(Pump.all.flat_map(lines).join(""))
  if @count(pump) == 0 and @readings_of(pump).is_empty() {
    return refused("there's no model {pump.text}")
  }

  printed(lines(pump).join(""))
}

fn PlainStore.count(self, pump: Pump) -> Int { @baselines.count(baseline => baseline.pump == pump) }

fn PlainStore.last_number(self, pump: Pump) -> Int { @ever_approved.count(other => other == pump) }

fn PlainStore.find(self, pump: Pump, number: Int) -> Int? {
  @baselines.find_where(baseline => baseline.pump == pump and baseline.number == number)
}

fn PlainStore.readings_of(self, pump: Pump) -> List<Reading> {
  @readings.values().filter(reading => reading.pump == pump).sorted_by(reading => Int(reading.site))
}

fn PlainStore.nearest(self, reading: Reading) -> Baseline? {
  active = @baselines.filter(baseline => baseline.pump == reading.pump and not baseline.is_retired)
  active.min_by(baseline => (@steps(reading, baseline).size, -baseline.number))
}

fn PlainStore.match_line(self, reading: Reading) -> Text {
  start = "{reading.site.shown}: {reading.pump.text}"
  best = @nearest(reading) else return "{start} has no active generation\n"
  "{start} generation {best.number}, distance {@steps(reading, best).size}"
    + @line_end(reading.site, "pinned")
}

fn heading(baseline: Baseline) -> Text {
  status = if baseline.is_retired { "retired" } else { "active" }
  size = baseline.config.count(value => value != :unset)
  noun = if size == 1 { "setting" } else { "settings" }
  "{baseline.pump.text} generation {baseline.number}: {status}, {size} {noun}\n"
}

fn listed(config: Config) -> Text {
  given_settings(config).reversed().map(((name, value)) => "  {name}={value}\n").join("")
}

fn PlainStore.steps(self, reading: Reading, baseline: Baseline) -> List<Text> {
  var lines = List<Text>()
  for i, name in setting_names {
    if @patterns_of(reading.pump).any(pattern => pattern.covers[i]) { continue }
    running = reading.config[i]
    pin = @pins[Int(reading.site)][i]
    wanted = if pin == :unset { baseline.config[i] } else { pin }
    if running == wanted { continue }
    action = if wanted == :unset { "remove {name}" } else { "set {name}={wanted}" }
    now = if running == :unset { "missing" } else { "now {running}" }
    mark = if pin == :unset { "" } else { " [pinned]" }
    lines.push("  {action} ({now}){mark}\n")
  }

  lines
}
