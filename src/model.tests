// The server against a plain model of one region, one variety and one garden. Each step may come
// from a screen that's out of date, and several may come at once.
import calls { Edit, Seen }
import concurrency_check
import sim
import tasks
import server/scenarios { anonymous, kill, start, TestClient }
import ../share/calendar
import ../share/edition { ShownNote }
import ../share/figures { melon, on, valley }
import ../share/region { Region }
import ../share/variety { Variety }
import ./catalogs
import ./fixtures { proposal, region_edit }
import ./gardens
import ./main { play }
import ./people_fixtures { signed_in }
import ./regions
import ./releases { Proposal }
import ./varieties

with scenarios

table Frost | september_day: Int {
  late      | 20
  early     | 10
}

table Melon | warmth: Int | weeks: Int? {
  quick     | 900         | none
  middling  | 910         | none
  slow      | 1_182       | none
  brief     | 900         | 2
  potted    | 900         | 4
}

// May 11, June 13, June 18 and July 10.
table Planted | day: Int {
  first       | 130
  later       | 163
  last        | 168
  july        | 190
}

// How long before it's planted out a start is.
table Lead  | days: Int {
  fortnight | 14
  month     | 28
}

// These two were worked out by hand, from figures.tests.
table last_sowing_day(frost: Frost, kind: Melon) -> Int? {
  :late  | :quick or :brief or :potted => 168
  :late  | :middling                   => 167
  :late  | :slow                       => 130
  :early | :quick or :brief or :potted => 163
  :early | :middling                   => 162
  :early | :slow                       => none
}

table last_day_out(frost: Frost, kind: Melon) -> Int? {
  :late  | :brief  => 182
  :late  | :potted => 194
  :early | :brief  => 177
  :early | :potted => 189
  _      | _       => none
}

table Note | typed: Str    | saved: Str {
  empty    | ""            | ""
  spaces   | "   "         | ""
  closing  | "Order soon." | "Order soon."
  melons   | "No melons."  | "No melons."
}

// The editor releases, withdraws or changes the note of whatever they last reviewed.
type Step =
  | release
  | withdraw
  | save_note(Note)
  | revise_frost(Frost, Frost)
  | revise_melon(Melon, Melon)
  | plan(Planted)
  | start(Lead, Planted)
  | read_catalog
  | read_garden
  | read_frost
  | read_melon

const reads = [Step.read_catalog, :read_garden, :read_frost, :read_melon]

// ## The model

data Desk { frost: Frost = :late, kind: Melon = :quick, edition: Int = 0, is_on_show: Bool = false }

data Model {
  desk: Desk = Desk {},
  reviewed: Desk = Desk {},
  released: Desk = Desk {},
  note: Text = "",
  plans: List<Text> = [],
}

fn Model.reply(edit self, step: Step) -> Text {
  match step {
    :release => {
      if @reviewed != @desk { return "changed" }
      @desk = Desk { ..@desk, edition: @desk.edition + 1, is_on_show: true }
      (@released, @note) = (@desk, "")
    }
    :save_note(note) => {
      if not @desk.is_on_show { return "invalid" }
      if @reviewed.edition != @desk.edition { return "changed" }
      if note.saved == @note { return "as it was" }
      (@desk.edition, @note) = (@desk.edition + 1, note.saved)
      return "edition {@desk.edition}"
    }
    :withdraw => {
      if @reviewed.edition != @desk.edition { return "changed" }
      if not @desk.is_on_show { return "invalid" }
      @desk.is_on_show = false
    }
    :revise_frost(was, now) => if was == @desk.frost { @desk.frost = now } else { return "changed" }
    :revise_melon(was, now) => if was == @desk.kind { @desk.kind = now } else { return "changed" }
    :plan(sown) => {
      if not @desk.is_on_show { return "not_found" }
      last = last_sowing_day(@released.frost, @released.kind) else return "invalid"
      if sown.day > last or @plans.has(dates(none, sown.day)) { return "invalid" }
      @plans.push(dates(none, sown.day))
    }
    :start(lead, out) => {
      if not @desk.is_on_show { return "not_found" }
      last = last_day_out(@released.frost, @released.kind) else return "invalid"
      if out.day > last or @released.kind.weeks != lead.days / 7 { return "invalid" }
      if @plans.has(dates(out.day - lead.days, out.day)) { return "invalid" }
      @plans.push(dates(out.day - lead.days, out.day))
    }
    :read_catalog => {
      if not @desk.is_on_show { return "not_found" }
      Desk { frost, kind, .. } = @released
      return cover(@desk.edition, @note, last_sowing_day(frost, kind), last_day_out(frost, kind))
    }
    :read_garden => return @plans.join(", ")
    :read_frost => return "{@desk.frost.september_day}"
    :read_melon => return "{@desk.kind.warmth}, {@desk.kind.weeks else 0} weeks"
  }

  "done"
}

fn label(day: Int?) -> Text { day.map(calendar.label) else "never" }

fn cover(edition: Int, note: Str, last_sown: Int?, last_out: Int?) -> Text {
  "edition {edition} ({note}), sow until {label(last_sown)}, plant out until {label(last_out)}"
}

fn dates(start: Int?, planted: Int) -> Text { "indoors {label(start)} and out {label(planted)}" }

// ## The server
// The admin plays every part, since each invitation would make a run longer, and so the runs fewer.

data Office { admin: TestClient, region_id: Text, variety_id: Text, reviewed: Seen<Proposal> }

fn open_office() -> Office {
  admin = signed_in("admin")
  region_id = admin.send(Server.regions.add(valley()))
  variety_id = admin.send(Server.varieties.add(melon()))
  Office { reviewed: proposal(admin, region_id), admin, region_id, variety_id }
}

fn Frost.region(self) -> Region { valley(fall_frost: on(:september, @september_day)) }

fn Melon.variety(self) -> Variety { Variety { ..melon(warmth: @warmth), weeks_indoors: @weeks } }

fn Office.send(self, step: Step) -> Text {
  match step {
    :release => @admin.send(Server.releases.release(@reviewed, ""))
    :withdraw =>
      @admin.send(Server.releases.withdraw(@region_id, Seen.of(@reviewed.value.number - 1)))
    :save_note(note) => {
      seen = ShownNote { number: @reviewed.value.number - 1, note: @reviewed.value.last_note }
      made = @admin.send(Server.releases.change_note(@region_id, Seen.of(seen), note.typed))
      return made.map(number => "edition {number}") else "as it was"
    }
    :revise_frost(was, now) => {
      _ = @admin.send(Server.regions.revise(@region_id, region_edit(was.region(), now.region())))
    }
    :revise_melon(was, now) => {
      change = Edit.of(was.variety(), now.variety())
      _ = @admin.send(Server.varieties.revise(@variety_id, change))
    }
    :plan(sown) =>
      @admin.send(Server.gardens.plan(@region_id, @variety_id, calendar.date_on(sown.day)))
    :start(lead, out) => {
      (started, date) = (calendar.date_on(out.day - lead.days), calendar.date_on(out.day))
      @admin.send(Server.gardens.plan(@region_id, @variety_id, date, start: started))
    }
    :read_frost => {
      saved = @admin.send(Server.regions.one(@region_id)).region
      return "{saved.climate.fall_frost.day}"
    }
    :read_melon => {
      saved = @admin.send(Server.varieties.one(@variety_id)).variety
      return "{saved.need.warmth}, {saved.weeks_indoors else 0} weeks"
    }
    :read_catalog => {
      shown = anonymous().send(Server.catalogs.one(@region_id))
      listing = shown.catalog.listings.first()
      return cover(
        shown.number,
        shown.note,
        listing?.outdoors?.sowing.last,
        listing?.indoors?.planting_out.last,
      )
    }
    :read_garden => {
      plans = @admin.send(Server.gardens.mine()).plans
      return plans.map(it => dates(it.start?.number(), it.date.number())).join(", ")
    }
  }

  "done"
}

fn Office.reply(self, step: Step) -> Text {
  @send(step) catch e {
    if e.code == "changed_elsewhere" { "changed" } else { e.kind.name }
  }
}

fn Office.review(edit self, edit model: Model) {
  (@reviewed, model.reviewed) = (proposal(@admin, @region_id), model.desk)
}

// ## The tests

type Event = step(Step) | review | review_and_release | restart
type Events = List<Event> where it.size <= 30

test "the server agrees with the model, through stale screens and restarts" (events: Events) {
  set_time_limit(5m)
  play(() => {
    var office = open_office(), model = Model {}
    for event in events {
      match event {
        :step(step) => expect office.reply(step) == model.reply(step)
        :review | :review_and_release => {
          office.review(edit model)
          if event is :review_and_release { expect office.reply(:release) == model.reply(:release) }
        }
        :restart => {
          kill()
          start([])
        }
      }

      for step in reads { expect office.reply(step) == model.reply(step) }
    }
  })
}

// Sends the steps at once, to a server with one edition on show and a revision waiting. Some order
// of them has to explain every reply, and what's saved afterward.
fn race(steps: [Step], shown: Melon = :quick, waiting: Melon = :middling) {
  var office = open_office(), model = Model {}
  if shown != :quick {
    expect office.reply(:revise_melon(:quick, shown)) == model.reply(:revise_melon(:quick, shown))
    office.review(edit model)
  }

  for step in [Step.release, :revise_melon(shown, waiting)] {
    expect office.reply(step) == model.reply(step)
  }

  office.review(edit model)
  pace = concurrency_check.Timing { gaps: [0ms, 0ms, 1ms, 2ms, 5ms] }
  var made = simulate(only: [], () => tasks.map_index(steps.size, i => {
    List.filled(1, concurrency_check.call(steps[i], pace, step => office.reply(step)))
  }))

  made.push(reads.map(it => concurrency_check.call(it, pace, step => office.reply(step))))
  unexplained = concurrency_check.find_violation(
    model,
    concurrency_check.merge(made),
    (state, call) => { state.reply(call.request) == call.result },
  )

  expect unexplained is none
}

test "any steps that are sent at once act as if they'd come one at a time" (steps: [Step; 4]) {
  set_time_limit(5m)
  play(() => race(steps))
}

// Each seed gives these races another order.

test "two releases race a revision" (_seed: sim.Seed) {
  set_time_limit(5m)
  play(() => race([:release, :release, :revise_melon(:middling, :slow), :read_catalog]))
}

test "sowings race each other, and a release that closes one's window" (_seed: sim.Seed) {
  set_time_limit(5m)
  play(() => race([:plan(:first), :plan(:first), :plan(:later), :plan(:last), :release]))
}

test "starts race each other, a sowing, and a release that changes their weeks" (_seed: sim.Seed) {
  set_time_limit(5m)
  (old_pair, new_pair) = (Step.start(:month, :first), Step.start(:fortnight, :first))
  steps = [old_pair, old_pair, new_pair, :plan(:first), :release]
  play(() => race(steps, shown: :potted, waiting: :brief))
}

test "a withdrawal races a release and a sowing" (_seed: sim.Seed) {
  set_time_limit(5m)
  play(() => race([:withdraw, :release, :plan(:last), :read_catalog]))
}

test "two notes race each other, a release and a withdrawal" (_seed: sim.Seed) {
  set_time_limit(5m)
  play(() => race([:save_note(:closing), :save_note(:melons), :release, :withdraw, :read_catalog]))
}

test "two growers race to revise one variety" (_seed: sim.Seed) {
  set_time_limit(5m)
  play(() => race([:revise_melon(:middling, :quick), :revise_melon(:middling, :slow), :read_melon]))
}
