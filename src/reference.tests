// A slow, plain version of the whole command, written from README.md and NOTES.md. It shares no
// code with the program, and has to stay that way: it walks through every day in liters and
// milligrams, tries one change after another, and writes its own digits.
import big { Integer }

// What the keeper types. Each measurement is in millionths.
pub data Request {
  volume: Int,
  nitrate: Int,
  production: Int,
  evaporation: Int,
  replacement: Int,
  ceiling: Int,
  days: Int,
  top_off_every: Int?,
  change: Int?,
  safe: Int?,
  cycles: Int?,
  by_cycle: Bool = false,
}

pub fn Request.command_line(self) -> Text {
  var line = "--volume {typed(@volume)} --nitrate {typed(@nitrate)} --ceiling {typed(@ceiling)}"
  line += " --production {typed(@production)} --evaporation {typed(@evaporation)}"
  line += " --replacement {typed(@replacement)} --every {@days}"
  if @top_off_every is some(days) { line += " --top-off-every {days}" }
  if @change is some(liters) { line += " --change {liters}" }
  if @safe is some(liters) { line += " --safe-change {liters}" }
  if @cycles is some(count) { line += " --cycles {count}" }
  if @by_cycle { line += " --by-cycle" }
  line
}

pub fn Request.whole_liters(self) -> Int { @volume / 1_000_000 }

// Returns part of the message that the request is refused with, if it is.
pub fn Request.refusal(self) -> Text? {
  if @safe == 0 { return "--safe-change: has to be at least 1" }

  var water = @volume
  for day in 1..=@days {
    water -= @evaporation
    if water <= 0 { return "the tank would run dry" }
    if @tops_off_on(day) { water = @volume }
  }

  if @safe is some(liters) {
    if liters > @whole_liters() { return "--safe-change is more than the tank holds" }
    if liters < (@change else 0) { return "--safe-change is less than --change" }
  }

  if (@change else 0) > @whole_liters() { "--change is more than the tank holds" } else { none }
}

// Returns the exit code and the output. `candidates` are the changes to try, smallest first.
pub fn Request.answer(self, candidates: [Int]) -> (Int, Text) {
  largest = @safe else @whole_liters()
  sizes = candidates.filter(liters => liters <= largest)
  catch_up = if @safe is none { List<Int>() } else { @catch_up(sizes) else [] }
  (catch_up_rows, start) = @follow(catch_up)
  best = sizes.first_where(liters => @holds(start, liters)).map(liters => liters)

  var parts: List<Text> = [@summary().join("\n")], opening = ""
  last_day = max(catch_up.size - 1, 0)
  if catch_up.last() is some(last) {
    parts.push("Catch-up, from today:\n{column_names}\n{catch_up_rows.join("\n")}")
    daily = "{largest} L a day from today, ending with {last} L on day {last_day}"
    opening =
      "Catch up first: change {if catch_up.size == 1 { "{last} L today" } else { daily }}.\n"
    opening += "Then, counting from day {last_day}:\n"
  }

  parts.push(@table(start, last_day, @change else best else largest).join("\n"))
  parts.push(opening + @verdict(start, best, sizes).join("\n  "))
  (if best is none { 1 } else { 0 }, "{parts.join("\n\n")}\n")
}

// Returns the lowest ceiling, in millionths, that this change holds, if there is one.
pub fn Request.tightest_ceiling(self, liters: Int) -> Int? {
  settled = try @settled_peak(@full_at(@nitrate), liters)
  highest([@peak(@full_at(@nitrate)), settled]).in_places(6, :ceiling).to_int()
}

// The tank

data Evening { water: Int, milligrams: Ratio, is_topped_off: Bool }

fn Evening.level(self) -> Ratio { @milligrams.over(measured(@water)) }

fn Request.tops_off_on(self, day: Int) -> Bool {
  day == @days or @top_off_every is some(interval) and day % interval == 0
}

fn Request.full_at(self, level: Int) -> Ratio { measured(level).times(measured(@volume)) }

fn Request.evenings(self, start: Ratio) -> List<Evening> {
  var evenings = List<Evening>(), water = @volume, milligrams = start
  for day in 1..=@days {
    water -= @evaporation
    milligrams = milligrams.plus(measured(@production))
    evenings.push(Evening { water, milligrams, is_topped_off: @tops_off_on(day) })
    if @tops_off_on(day) { water = @volume }
  }

  evenings
}

fn Request.next_start(self, start: Ratio, liters: Int) -> Ratio {
  @changed(@evenings(start)[@days - 1].milligrams, liters)
}

fn Request.changed(self, before: Ratio, liters: Int) -> Ratio {
  share_kept = whole(1).minus(whole(liters).over(measured(@volume)))
  before.times(share_kept).plus(measured(@replacement).times(whole(liters)))
}

fn Request.peak(self, start: Ratio) -> Ratio {
  highest(@evenings(start).map(evening => evening.level()))
}

// One start leads to the next along a straight line, so two points give the start that stays put.
fn Request.settled_peak(self, start: Ratio, liters: Int) -> Ratio? {
  gained = @next_start(whole(0), liters)
  share_lost = whole(1).plus(gained).minus(@next_start(whole(1), liters))
  if share_lost.exceeds(whole(0)) { return @peak(gained.over(share_lost)) }
  if gained.exceeds(whole(0)) { none } else { @peak(start) }
}

fn Request.is_over(self, level: Ratio) -> Bool { level.exceeds(measured(@ceiling)) }

// Every cycle lies between the first one and the one that they settle on.
fn Request.holds(self, start: Ratio, liters: Int) -> Bool {
  if @is_over(@peak(start)) { return false }

  settled = @settled_peak(start, liters) else return false
  not @is_over(settled)
}

fn Request.has_routine(self, start: Ratio, sizes: [Int]) -> Bool {
  not @is_over(@peak(start)) and sizes.any(liters => @holds(start, liters))
}

// Tries longer and longer catch-ups, and each size for the last change. The largest is the safe
// one.
fn Request.catch_up(self, sizes: [Int]) -> List<Int>? {
  var changes = List<Int>(), milligrams = @full_at(@nitrate)
  if @has_routine(milligrams, sizes) { return changes }

  safe = sizes[sizes.size - 1]
  for _ in 0..60 {
    for last in sizes {
      if @has_routine(@changed(milligrams, last), sizes) { return changes + [last] }
    }

    changes.push(safe)
    milligrams = @changed(milligrams, safe).plus(measured(@production))
  }

  none
}

// The text

fn Request.summary(self) -> List<Text> {
  extra = match @top_off_every {
    some(days) if days < @days and @days % days > 0 =>
      "{schedule(days)}, counted from the last change, and "
    some(days) if days < @days => "{schedule(days)}, and "
    else => ""
  }

  var lines: List<Text> = [
    "Tank:     {typed(@volume)} L at {typed(@nitrate)} mg/L, with a ceiling of {typed(@ceiling)} mg/L",
    "Each day: {typed(@production)} mg of nitrate is made, and {typed(@evaporation)} L evaporates",
    "Changes:  {schedule(@days)}, with water at {typed(@replacement)} mg/L",
    "Top-offs: {extra}just before each change",
  ]
  if @safe is some(liters) { lines.push("Safe:     up to {liters} L in one change") }
  lines
}

const column_names = "  Day   Water L  Nitrate mg     mg/L       Then"
const cycle_column_names = "Cycle   Day     Peak         After"

// Returns the catch-up's rows, and the nitrate that it leaves.
fn Request.follow(self, catch_up: [Int]) -> (List<Text>, Ratio) {
  var rows = List<Text>(), milligrams = @full_at(@nitrate)
  for day, liters in catch_up {
    if day > 0 { milligrams = milligrams.plus(measured(@production)) }
    water = if day > 0 { @volume - @evaporation } else { @volume }
    rows.push(@row(day, Evening { water, milligrams, is_topped_off: true }, liters))
    milligrams = @changed(milligrams, liters)
  }

  (rows, milligrams)
}

fn Request.table(self, first_start: Ratio, days_before: Int, liters: Int) -> List<Text> {
  title = if liters == 0 { "no water changes" } else { "{liters} L changes" }
  if @by_cycle {
    heading: List<Text> = ["Forecast with {title}, in mg/L for each cycle:", cycle_column_names]
    return heading + @cycle_rows(first_start, days_before, liters)
  }

  var lines: List<Text> = ["Forecast with {title}, at the end of each day:", column_names]
  var start = first_start
  for cycle in 0..(@cycles else 4) {
    for index, evening in @evenings(start) {
      day = days_before + cycle * @days + index + 1
      lines.push(@row(day, evening, if index + 1 == @days { liters } else { 0 }))
    }

    start = @next_start(start, liters)
  }

  lines
}

fn Request.cycle_rows(self, first_start: Ratio, days_before: Int, liters: Int) -> List<Text> {
  var rows = List<Text>(), start = first_start, day = days_before
  for cycle in 1..=(@cycles else 4) {
    day += @days
    var line = "{"{cycle}".pad_start(5)} {"{day}".pad_start(5)}"
    next = @next_start(start, liters)
    for level in [@peak(start), next.over(measured(@volume))] {
      line += " {@figure(level).pad_start(8)}"
      line += if @is_over(level) { " OVER" } else { "     " }
    }

    rows.push(line.trim_end())
    start = next
  }

  rows
}

fn Request.row(self, day: Int, evening: Evening, liters: Int) -> Text {
  var jobs = List<Text>(), left = evening.milligrams
  if evening.is_topped_off and evening.water < @volume {
    jobs.push("top off {typed(@volume - evening.water)} L")
  }

  if liters > 0 {
    jobs.push("change {liters} L")
    left = @changed(left, liters)
  }

  var line = "{day}".pad_start(5)
  line += " {measured(evening.water).written(2, :half_up).pad_start(9)}"
  line += " {evening.milligrams.written(2, :half_up).pad_start(11)}"
  line += " {@figure(evening.level()).pad_start(8)}"
  line += if @is_over(evening.level()) { " OVER" } else { "     " }
  if jobs.size > 0 {
    line += "  {jobs.join(", ")} -> {@figure(left.over(measured(@volume)))}"
    if @is_over(left.over(measured(@volume))) { line += " OVER" }
  }

  line.trim_end()
}

fn Request.verdict(self, start: Ratio, best: Int?, sizes: [Int]) -> List<Text> {
  goal = "nitrate at or below {typed(@ceiling)} mg/L"
  var lines = List<Text>(), judged = List<Int>()
  if best is some(liters) {
    advice = "Change {liters} L {schedule(@days)}. That's the least that keeps {goal}."
    lines.push(if liters == 0 { "No water change is needed to keep {goal}." } else { advice })
    if liters == 0 and @evaporation > 0 {
      lines.push("Keep topping off {schedule(min(@days, @top_off_every else @days))}.")
    }

    judged.push(liters)
    if liters > 0 { judged.push(liters - 1) }
  } else {
    if @safe is some(liters) {
      lines.push("There's no plan with changes of up to {liters} L.")
      lines.append(@shortfall(sizes))
    } else {
      lines.push("No water change can keep {goal}.")
      lines.append(@reason())
      if sizes.any(
        safe => safe >= 1 and @catch_up(sizes.filter(size => size <= safe)) is not none
      ) {
        lines.push("Add --safe-change LITERS for a catch-up plan.")
      }
    }

    if @change is none {
      lines.push("The forecast shows the largest change, and isn't advice.")
    }
  }

  if @change is some(liters) and not judged.has(liters) { judged.push(liters) }
  for liters in judged {
    recovers = @settled_peak(start, liters) is some(peak) and measured(@ceiling).exceeds(peak)
    failure = if recovers { "goes over at first" } else { "goes over" }
    outcome = if @holds(start, liters) { "holds the ceiling" } else { failure }
    trend = match @settled_peak(start, liters) {
      some(peak) => "In the long run, each cycle peaks at {@figure(peak)} mg/L."
      none => "Nitrate rises without limit."
    }

    lines.push("{liters} L {outcome}. {trend}")
  }

  lines
}

fn Request.reason(self) -> List<Text> {
  if @nitrate > @ceiling {
    return [
      "The tank starts at {typed(@nitrate)} mg/L, which is already above that.",
      "Bring it down first, and run this again with the new reading.",
    ] + @blame_for_water()
  }

  first = @peak(@full_at(@nitrate))
  if @is_over(first) {
    column = @evenings(@full_at(@nitrate)).map(evening => @figure(evening.level()))
    index = column.find(@figure(first)) else panic("the peak is one of the evenings")
    return [
      "It reaches {@figure(first)} mg/L on day {index + 1}, before any water is changed.",
      @early_remedy(),
    ] + @blame_for_water()
  }

  fresh = @peak(@full_at(@replacement))
  if @is_over(fresh) {
    return [
      "The replacement water has too much: a tank of it reaches {@figure(fresh)} mg/L in one cycle.",
      "Use water with less nitrate.",
    ]
  }

  [
    "It would take a change of over {@whole_liters()} L, and the tank doesn't hold another whole liter.",
    "Changing all {typed(@volume)} L would do it.",
  ]
}

fn Request.blame_for_water(self) -> List<Text> {
  fresh = @peak(@full_at(@replacement))
  if @replacement > @ceiling or @is_over(fresh) and not @is_over(@peak(whole(0))) {
    return [
      "The replacement water also has too much: a tank of it reaches {@figure(fresh)} mg/L in one cycle.",
    ]
  }

  []
}

// Says why there's no safe plan, and tries every shorter interval, and daily top-offs.
fn Request.shortfall(self, sizes: [Int]) -> List<Text> {
  fresh = @full_at(@replacement)
  reason: Text = if @is_over(@peak(fresh)) {
    "Even a tank of replacement water reaches {@figure(@peak(fresh))} mg/L in one cycle."
  } else if not @has_routine(fresh, sizes) {
    "The routine would need larger changes."
  } else {
    "Catching up would take more than 60 changes."
  }

  var lines: List<Text> = [reason]
  for days in reverse 1..@days {
    if Request { ..self, days }.catch_up(sizes) is not none {
      lines.push("Changing {schedule(days)} would give one.")
      break
    }
  }

  if Request { ..self, top_off_every: 1 }.catch_up(sizes) is not none {
    lines.push("So would topping off every day.")
  }

  lines
}

fn Request.lasts_a_cycle(self) -> Bool { not @is_over(@peak(@full_at(@nitrate))) }

// Tries every shorter interval.
fn Request.early_remedy(self) -> Text {
  var can_change = false, can_top_off = false, can_do_both = false
  for days in 1..=@days {
    if Request { ..self, days }.lasts_a_cycle() { can_change = true }
    if Request { ..self, days, nitrate: 0 }.lasts_a_cycle() { can_do_both = true }
    if days < (@top_off_every else @days)
        and Request { ..self, top_off_every: days }.lasts_a_cycle() {
      can_top_off = true
    }
  }

  jobs = if can_top_off { "changing or topping off" } else { "changing" }
  if Request { ..self, nitrate: 0 }.lasts_a_cycle() {
    if can_change {
      "Bring it down first, or try {jobs} more often."
    } else {
      "Bring it down first."
    }
  } else if can_change {
    "Try {jobs} more often."
  } else if can_do_both {
    "It takes both a lower start and more frequent changes."
  } else {
    "Even a tank with no nitrate goes over in one day, so it makes too much for this ceiling."
  }
}

fn Request.figure(self, level: Ratio) -> Text {
  (_, decimals) = typed(@ceiling).cut('.')
  level.written(max((decimals else "").size, 2), :ceiling)
}

fn schedule(days: Int) -> Text {
  if days == 1 { "every day" } else { "every {days} days" }
}

fn typed(millionths: Int) -> Text {
  var decimals = (millionths % 1_000_000).zero_pad(6)
  while decimals.ends_with("0") { _ = decimals.pop() }
  "{millionths / 1_000_000}.{decimals}".trim_suffix(".")
}

// Exact numbers. A bottom is always positive.

data Ratio { top: Integer, bottom: Integer }

fn whole(number: Int) -> Ratio {
  Ratio { top: Integer.from_int(number), bottom: Integer.from_int(1) }
}

fn measured(millionths: Int) -> Ratio { whole(millionths).over(whole(1_000_000)) }

fn Ratio.plus(self, other: Ratio) -> Ratio {
  Ratio {
    top: @top.mul(other.bottom).add(other.top.mul(@bottom)),
    bottom: @bottom.mul(other.bottom),
  }
}

fn Ratio.minus(self, other: Ratio) -> Ratio { @plus(other.times(whole(-1))) }

fn Ratio.times(self, other: Ratio) -> Ratio {
  Ratio { top: @top.mul(other.top), bottom: @bottom.mul(other.bottom) }
}

fn Ratio.over(self, other: Ratio) -> Ratio {
  @times(Ratio { top: other.bottom, bottom: other.top })
}

fn Ratio.exceeds(self, other: Ratio) -> Bool { @minus(other).top.sign() > 0 }

fn highest(levels: [Ratio]) -> Ratio {
  var best = levels[0]
  for level in levels {
    if level.exceeds(best) { best = level }
  }

  best
}

fn Ratio.in_places(self, places: Int, rounding: Round) -> Integer {
  @top.mul_int(10.pow(places)).div_rounded(@bottom, rounding) else panic("a bottom is positive")
}

fn Ratio.written(self, places: Int, rounding: Round) -> Text {
  var digits = @in_places(places, rounding).decimal().pad_start(places + 1, '0')
  digits.insert(digits.size - places, ".")
  digits
}
