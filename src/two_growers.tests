// Two growers who have one region's form open at once.
import test_tabs { BrowserTab, css }
import server/scenarios { anonymous, TestClient, wait }
import ../share/calendar { Month, MonthDay }
import ../share/figures { on, prairie }
import ../share/region { Climate }
import ../share/variety
import ./catalogs
import ./fixtures { House, house, region_edit, release }
import ./main { play }
import ./page_fixtures { type_frost }
import ./people_fixtures { grower, signed_in }
import ./regions

with scenarios, test_tabs

// The sample's Lake Plain is open in both tabs.
data Desks { admin: TestClient, lake: Text, first: BrowserTab, second: BrowserTab }

fn open_desks() -> Desks {
  House { admin, lake, .. } = house()
  (first, second) = (grower().open_tab("/regions/{lake}"), admin.open_tab("/regions/{lake}"))
  Desks { admin, lake, first, second }
}

fn Desks.saved(self) -> Climate { @admin.send(Server.regions.one(@lake)).region.climate }

fn Desks.saved_months(self) -> List<Text> {
  climate = @saved()
  [Month.january, :july, :august].map(month => "{climate.average_in(month)}")
}

// The second grower saves, and then the first presses Save and is stopped. Their page has either
// heard of the other's change by then, or it hasn't.
fn Desks.save_both(self) {
  if each(true, false) {
    @second.click("Save")
    wait(15s)
    @first.click("Save")
  } else {
    @first.set_network(:late_request(5s))
    @first.click("Save")
    @second.click("Save")
    wait(15s)
  }

  expect @first.address() == "/regions/{@lake}"
}

test "changes to different months are both kept, with nothing to choose" {
  set_time_limit(2m)
  play(() => {
    desks = open_desks()
    desks.first.type("Jan", "-6")
    desks.second.type("Aug", "18")
    desks.save_both()
    expect not desks.first.is_visible("Keep mine") and desks.first.value("Aug") == "18.0"
    desks.first.click("Save")
    expect desks.saved_months() == ["-6.0", "22.0", "18.0"]

    release(desks.admin, desks.lake)
    listings = anonymous().send(Server.catalogs.one(desks.lake)).catalog.listings
    tomato = listings.first_where(it => it.variety.name == "Brandywine") else never
    expect tomato.indoors?.planting_out.label() == "May 10 – Jun 13"
  })
}

test "a month that both have changed shows the other's figure, and is all that a choice settles" {
  set_time_limit(2m)
  (choice, august) = each(("Keep mine", "20.0"), ("Use theirs", "18.0"))
  play(() => {
    desks = open_desks()
    desks.first.type("Jan", "-6")
    desks.first.type("Aug", "20")
    desks.second.type("Jul", "23")
    desks.second.type("Aug", "18")
    desks.save_both()
    expect desks.first.has_text(css(".months > :nth-child(8)"), "This changed to “18.0”")
    desks.first.click(choice)
    desks.first.click("Save")
    expect desks.saved_months() == ["-6.0", "23.0", august]
  })
}

const spring = "Last spring frost"
const fall = "First fall frost"

fn Desks.saved_frosts(self) -> List<Text> {
  climate = @saved()
  [climate.spring_frost, climate.fall_frost].map(date => "{date.month.title} {date.day}")
}

test "a frost that both have changed is a choice between two whole dates" {
  set_time_limit(2m)
  (my_day, their_day) = each(("20", "28"), ("2", "9"))
  (choice, kept) = each(("Keep mine", "May {my_day}"), ("Use theirs", "April {their_day}"))
  play(() => {
    desks = open_desks()
    desks.first.type("{spring}: day", my_day)
    type_frost(desks.second, spring, "April", their_day)
    desks.save_both()
    expect desks.first.texts(css(".frost-date small")) == [
      "Another grower has saved April {their_day}.",
      "This changed while you were editing. Keep mine Use theirs",
    ]
    desks.first.click(choice)
    desks.first.click("Save")
    expect desks.saved_frosts() == [kept, "October 4"]
  })
}

test "nothing is saved until the grower has chosen between two frosts" {
  set_time_limit(2m)
  play(() => {
    desks = open_desks()
    desks.first.type("Jan", "-6")
    desks.first.type("{spring}: day", "20")
    type_frost(desks.second, spring, "April", "28")
    desks.save_both()
    for _ in 0..2 { desks.first.click("Save") }
    expect desks.saved_frosts()[0] == "April 28" and desks.saved_months()[0] == "-5.5"
    expect desks.first.is_visible("Another grower has saved April 28.")
    for step in ["Use theirs", "Save"] { desks.first.click(step) }
    expect desks.saved_frosts()[0] == "April 28" and desks.saved_months()[0] == "-6.0"
  })
}

test "another grower's frost is named even if it's the one that the form began with" {
  set_time_limit(2m)
  play(() => {
    desks = open_desks()
    desks.first.type("Jan", "-6")
    desks.second.type("{spring}: day", "2")
    desks.save_both()
    desks.first.type("{spring}: day", "20")
    desks.second.visit("/regions/{desks.lake}")
    desks.second.type("{spring}: day", "9")
    desks.save_both()
    expect desks.first.texts(css(".frost-date small")) == [
      "Another grower has saved May 9.",
      "This changed while you were editing. Keep mine Use theirs",
    ]
  })
}

test "changes to different frosts are both kept" {
  set_time_limit(2m)
  play(() => {
    desks = open_desks()
    desks.first.type("{spring}: day", "20")
    type_frost(desks.second, fall, "September", "28")
    desks.save_both()
    desks.first.click("Save")
    expect desks.saved_frosts() == ["May 20", "September 28"]
  })
}

test "a reload doesn't put half of a typed frost back beside half of another grower's" {
  set_time_limit(2m)
  (mine, theirs) = each((("month", "April"), ("day", "20")), (("day", "2"), ("month", "April")))
  play(() => {
    desks = open_desks()
    desks.first.type("{spring}: {mine.0}", mine.1)
    desks.second.type("{spring}: {theirs.0}", theirs.1)
    desks.second.click("Save")
    entered = desks.saved_frosts()
    desks.first.reload()
    desks.first.click("Save")
    expect desks.saved_frosts() == entered
  })
}

test "a reload puts back a typed frost that nobody else has changed" {
  set_time_limit(2m)
  play(() => {
    desks = open_desks()
    type_frost(desks.first, spring, "April", "20")
    desks.first.type("Jan", "-6")
    type_frost(desks.second, fall, "September", "28")
    desks.second.click("Save")
    desks.first.reload()
    expect desks.first.count(css(".frost-date small")) == 0
    desks.first.click("Save")
    expect desks.saved_frosts() == ["April 20", "September 28"]
      and desks.saved_months()[0] == "-6.0"
  })
}

// ## Any changes

type Figure = january | july | august | spring | fall

// Which of a figure's values it has. The region starts with each one's first.
type Pick = Int where 0 <= it < 4
type Picks = [Pick; 5]

table Figure.values(self) -> List<Text> {
  :january => ["-8.0", "-6.0", "-5.5", "0.0"]
  :july    => ["22.0", "23.0", "21.5", "30.0"]
  :august  => ["21.0", "18.0", "20.0", "22.0"]
  :spring  => ["May 10", "May 20", "April 10", "April 28"]
  :fall    => ["October 1", "October 31", "September 1", "September 28"]
}

// The element that has its fields, and any question about it.
table Figure.place(self) -> Str {
  :january => ".months > :nth-child(1)"
  :july    => ".months > :nth-child(7)"
  :august  => ".months > :nth-child(8)"
  :spring  => ".frost-date:first-child"
  :fall    => ".frost-date:last-child"
}

fn date_of(value: Str) -> MonthDay {
  (month, some(day)) = value.cut(' ') else never
  on(Month.from_name(month.lower_ascii()) else never, day.to_int() else never)
}

// A frost's month or day is left alone if it's right already.
fn Figure.enter(self, tab: BrowserTab, pick: Pick) {
  (select, input, value) = (css("{@place()} select"), css("{@place()} input"), @values()[pick])
  if self is not :spring | :fall { return tab.type(input, value) }
  MonthDay { month, day } = date_of(value)
  if tab.value(select) != month.name { tab.type(select, month.title) }
  if tab.value(input) != "{day}" { tab.type(input, "{day}") }
}

fn region_with(picks: Picks) -> region.Region {
  var place = prairie()
  for figure in Figure.all {
    value = figure.values()[picks[Int(figure)]]
    match figure {
      :spring => place.climate.spring_frost = date_of(value)
      :fall => place.climate.fall_frost = date_of(value)
      else => {
        month = Month.from_name(figure.name) else never
        place.climate.temperatures[Int(month)] = variety.Celsius.read(value) else never
      }
    }
  }

  place
}

// Gus types his figures, and the admin saves hers. None leaves a figure alone.
data Round { his: [Pick?; 5], hers: [Pick?; 5], has_heard: Bool, keeps_his: [Bool; 5] }
type Rounds = List<Round> where 1 <= it.size <= 3

test "each figure ends as whoever changed it left it, and if both did, as the later one chose" (
  rounds: Rounds,
) {
  set_time_limit(5m)
  play(() => {
    admin = signed_in("admin")
    id = admin.send(Server.regions.add(prairie()))
    tab = grower().open_tab("/regions/{id}")
    tab.type("Description", "Flat.")  // Having begun, he's stopped once after each of her saves.
    var saved: Picks = [0; 5], in_form: Picks = [0; 5]
    for round in rounds {
      was = copy saved
      for i, figure in Figure.all {
        if round.his[i] is some(pick) {
          figure.enter(tab, pick)
          in_form[i] = pick
        }

        saved[i] = round.hers[i] else was[i]
      }

      if saved == was { continue }
      if not round.has_heard {
        tab.set_network(:late_request(1s))
        tab.click("Save")
      }

      _ = admin.send(Server.regions.revise(id, region_edit(region_with(was), region_with(saved))))
      wait(3s)
      if round.has_heard { tab.click("Save") }
      for i, figure in Figure.all {
        is_clash = in_form[i] != was[i] and saved[i] != was[i] and in_form[i] != saved[i]
        expect tab.count(css("{figure.place()} button")) == if is_clash { 2 } else { 0 }
        if is_clash {
          hers = copy figure.values()[saved[i]]
          shown = if figure is :spring | :fall { "has saved {hers}." } else { "to “{hers}”" }
          expect tab.has_text(css(figure.place()), shown)
          choice = if round.keeps_his[i] { "Keep mine" } else { "Use theirs" }
          tab.click(css("{figure.place()} button", text: choice))
        }

        if in_form[i] == was[i] or (is_clash and not round.keeps_his[i]) { in_form[i] = saved[i] }
      }
    }

    tab.click("Save")
    expect admin.send(Server.regions.one(id)).region.climate == region_with(in_form).climate
  })
}
