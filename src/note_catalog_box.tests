// The box for the editor's note on a catalog's own page.
import test_tabs { BrowserTab, css, open_tab }
import server/scenarios { anonymous, becomes_true, kill, start, wait }
import ../share/figures { on, valley }
import ./fixtures { House, house, names_on_show, release, variety_named, withdraw }
import ./gardens
import ./main { play }
import ./note_fixtures {
  change_note, is_closed, march_1, march_15, Note, on_show, open_box, sold_out, warning,
}
import ./page_fixtures { sign_in_by_form }
import ./people_fixtures { editor, grower, invited, joined, signed_in }
import ./regions
import ./releases

with scenarios, test_tabs

const box = "A note to gardeners"

fn save(tab: BrowserTab, note: Str) {
  tab.type(box, note)
  tab.click("Save")
}

fn came_out(number: Int, note: Str) -> List<Text> {
  if note == "" {
    return ["Edition {number} has come out meanwhile, with no note."]
  }

  ["Edition {number} has come out meanwhile, with this note:", note]
}

test "a second editor mends the note, and stays where they were" {
  play(() => {
    (lake, (eli, _)) = (house().lake, invited("eli", :editor))
    wait(24h)
    (visitor, tab) = (open_tab("/catalogs/{lake}"), eli.open_tab("/catalogs/{lake}"))
    tab.type("Search", "tomato")
    tab.type("Order", "Soonest to pick")
    address = tab.address()
    tab.click("Edit the note")
    expect tab.value(box) == march_1 and tab.is_focused(box)
    save(tab, march_15)
    expect tab.is_visible("Edition 2 is out.") and is_closed(tab)
    expect tab.is_focused("Edit the note") and tab.address() == address
    expect tab.texts(css(".calendar-row a")) == ["Glacier", "Brandywine"]
    tab.type("Order", "By crop")
    expect tab.texts(css(".calendar-row a")) == ["Brandywine", "Glacier"]

    // A visitor's page doesn't have to be reloaded.
    expect becomes_true(15s, () => visitor.is_visible(march_15))
    for is_restarted in [false, true] {
      if is_restarted {
        kill()
        start([])
        visitor.reload()
      }

      expect visitor.texts(css(".editors-note > *")) == ["From the editor", march_15]
      expect visitor.has_text(css("hgroup p"), "Edition 2, released Mar 2, 2027.")
      tab.visit("/releases")
      expect tab.texts(css("tbody tr:nth-child(3) td"))
        == ["Lake Plain", "Up to date", "13", "2", "2", "Mar 2, 2027 by eli"]
      tab.click("Lake Plain")
      expect tab.value("A note to gardeners (optional)") == march_15
    }
  })
}

test "a Save keeps the filter for today, too" {
  play(() => {
    House { edda, lake, .. } = house()
    tab = open_box(edda, :catalog, lake)
    tab.click("Can be sown or started today")
    save(tab, march_15)
    expect tab.is_visible(march_15) and tab.is_visible("Nothing in this catalog matches that.")
  })
}

test "a new note spoils no plan" {
  play(() => {
    (House { edda, lake, .. }, ann) = (house(), joined("ann"))
    tomato = variety_named(edda, "Brandywine")
    ann.send(Server.gardens.plan(lake, tomato.id, on(:may, 20), start: on(:april, 8)))
    save(open_box(edda, :catalog, lake), march_15)
    expect on_show(lake) == (2, march_15)
    garden = ann.open_tab("/garden")
    expect garden.texts(css(".dates")) == ["Start Apr 8", "Plant out May 20", "Pick Aug 25"]
    expect garden.count(css(".misfit")) == 0
  })
}

test "Cancel, the same note and one of 401 characters all release nothing" {
  set_time_limit(2m)
  play(() => {
    House { edda, lake, .. } = house()
    tab = open_box(edda, :catalog, lake)
    tab.type(box, march_15)
    tab.click("Cancel")
    expect is_closed(tab) and tab.is_visible(march_1)
    tab.click("Edit the note")
    expect tab.value(box) == march_1
    tab.click("Save")
    expect is_closed(tab) and not tab.screen().contains("is out")

    tab.click("Edit the note")
    save(tab, "🍈".repeat(401))
    expect tab.is_visible("Keep this to 400 characters.") and tab.value(box) == "🍈".repeat(401)
    expect on_show(lake) == (1, march_1)
    save(tab, "🍈".repeat(400))
    expect on_show(lake) == (2, "🍈".repeat(400))
  })
}

test "an admin takes the note away, and adds another" {
  play(() => {
    House { admin, lake, .. } = house()
    tab = open_box(admin, :catalog, lake)
    save(tab, "   ")
    expect on_show(lake) == (2, "")
    expect not tab.is_visible("From the editor") and not tab.is_visible("Edit the note")
    tab.click("Add a note")
    expect tab.value(box) == ""
    tab.click("Save")
    expect on_show(lake) == (2, "") and is_closed(tab)
    tab.click("Add a note")
    save(tab, "Our melons are back.")
    expect on_show(lake) == (3, "Our melons are back.") and tab.is_visible("Edition 3 is out.")
  })
}

test "a visitor, a gardener and a grower see neither button" {
  set_time_limit(2m)
  play(() => {
    House { edda, lake, .. } = house()
    note = each(march_1, "")
    _ = change_note(edda, lake, note)
    for outsider in [anonymous(), joined("ann"), grower()] {
      tab = outsider.open_tab("/catalogs/{lake}")
      expect tab.is_visible("Lake Plain") and tab.is_visible("From the editor") == (note != "")
      expect not tab.is_visible("Edit the note") and not tab.is_visible("Add a note")
    }
  })
}

test "another editor's note is shown beside the box, and the next Save is stopped once" {
  set_time_limit(2m)
  play(() => {
    House { admin, edda, lake, .. } = house()
    tab = open_box(edda, :catalog, lake)
    (has_typed, has_heard, theirs) = (each(true, false), each(true, false), each(sold_out, ""))
    if has_typed { tab.type(box, march_15) }
    if has_heard {
      _ = change_note(admin, lake, theirs)
      expect becomes_true(15s, () => warning(tab) == came_out(2, theirs))
      tab.click("Save")
    } else {
      tab.set_network(:late_request(5s))
      tab.click("Save")
      _ = change_note(admin, lake, theirs)
    }

    wait(15s)
    expect on_show(lake) == (2, theirs) and tab.has_text(css("form"), "changed since")
    expect warning(tab) == came_out(2, theirs)
    expect tab.value(box) == if has_typed { march_15 } else { theirs }
    tab.click("Save")
    expect is_closed(tab) and on_show(lake) == if has_typed { (3, march_15) } else { (2, theirs) }
  })
}

test "a Save is stopped once if the other note came out while the page was choosing a region" {
  play(() => {
    House { admin, edda, lake, .. } = house()
    tab = open_box(edda, :catalog, lake)
    tab.type(box, march_15)
    tab.set_network(:late_request(5s))
    tab.click("Make this my region")
    _ = change_note(admin, lake, sold_out)
    wait(20s)
    tab.click("Save")
    expect on_show(lake) == (2, sold_out) and warning(tab) == came_out(2, sold_out)
    tab.click("Save")
    expect on_show(lake) == (3, march_15)
  })
}

test "the box keeps its words after a Save that was beaten by the same words" {
  set_time_limit(2m)
  typed = each("", march_15)
  play(() => {
    House { admin, edda, lake, .. } = house()
    tab = open_box(edda, :catalog, lake)
    tab.set_network(:late_request(5s))
    save(tab, typed)
    _ = change_note(admin, lake, typed)
    wait(15s)
    tab.set_network(:offline)
    tab.click("Save")
    _ = change_note(admin, lake, sold_out)
    wait(1m)
    tab.set_network(:ok)
    expect becomes_true(15s, () => warning(tab) == came_out(3, sold_out))
    expect tab.value(box) == typed
  })
}

test "a Save that arrives after a withdrawal leaves the catalog withdrawn" {
  play(() => {
    House { admin, edda, lake, .. } = house()
    tab = open_box(edda, :catalog, lake)
    tab.set_network(:late_request(5s))
    save(tab, march_15)
    withdraw(admin, lake)
    wait(30s)
    expect tab.is_visible("There's no catalog for that region.")
    expect not tab.screen().contains("is out")
    expect names_on_show() == ["Southern Downs"]
    expect admin.send(Server.releases.review(lake)).proposal.last_note == march_1
  })
}

test "a Save that's lost, late or repeated makes one edition" {
  set_time_limit(2m)
  play(() => {
    House { edda, lake, .. } = house()
    tab = open_box(edda, :catalog, lake)
    tab.set_network(each(:lost_reply(1), :lost_request(1), :late_reply(5s), :repeat(5s)))
    save(tab, march_15)
    expect becomes_true(20s, () => tab.is_visible("Edition 2 is out."))
    wait(1m)
    expect on_show(lake) == (2, march_15) and is_closed(tab)
  })
}

test "if no reply ever comes, saving again by hand makes no second edition" {
  play(() => {
    House { edda, lake, .. } = house()
    tab = open_box(edda, :catalog, lake)
    tab.set_network(:lost_reply(1_000))
    save(tab, march_15)
    wait(2m)
    tab.set_network(:ok)
    expect warning(tab) == came_out(2, march_15)
    for _ in 0..2 {
      if not is_closed(tab) { tab.click("Save") }
    }

    expect on_show(lake) == (2, march_15) and is_closed(tab)
  })
}

test "the box keeps what was typed while the editor signs in again" {
  play(() => {
    House { edda, lake, .. } = house()
    tab = open_box(edda, :catalog, lake)
    tab.type(box, march_15)
    expect edda.post("/_calls/sign_out", "").status() == 204
    tab.click("Save")
    wait(20s)
    expect on_show(lake) == (1, march_1)
    sign_in_by_form(tab, "edda", "a-password")
    tab.click("Save")
    expect on_show(lake) == (2, march_15)
  })
}

test "the box fits a phone, and only the note is printed" {
  set_time_limit(2m)
  play(() => {
    House { admin, edda, lake, .. } = house()
    tab = open_box(edda, :catalog, lake)
    tab.resize(320, 700)
    tab.type(box, "w".repeat(400))
    _ = change_note(admin, lake, "m".repeat(400))
    expect becomes_true(15s, () => not warning(tab).is_empty())
    for part in tab.bounding_boxes(css("form, form *")) {
      expect part.x >= 0.0 and part.x + part.width <= 320.0
    }

    expect not tab.overflows_horizontally(css("form"))
    tab.set_printing(true)
    expect tab.is_visible("From the editor") and not tab.is_visible("Save")
    tab.set_printing(false)
    tab.click("Cancel")
    for (note, button) in [(march_15, "Edit the note"), ("", "Add a note")] {
      _ = change_note(admin, lake, note)
      expect becomes_true(15s, () => tab.is_visible(button))
      tab.set_printing(true)
      expect not tab.is_visible(button)
      tab.set_printing(false)
    }
  })
}

// Edda works in the box, which she opens again whenever it closes, and the admin changes the note.
type Step = enter(Note) | save | cancel | reload | pause | change(Note)
type Steps = List<Step> where it.size <= 8

test "whatever two editors do, a Save only replaces a note that was in the box or beside it" (
  first: Note,
  steps: Steps,
) {
  set_time_limit(5m)
  play(() => {
    (admin, edda) = (signed_in("admin"), editor())
    id = admin.send(Server.regions.add(valley()))
    release(admin, id, note: first.text)
    tab = edda.open_tab("/catalogs/{id}")
    var first_in_box = "", is_unnoticed = false
    for step in steps + [Step.save, :save] {
      (number, note) = on_show(id)
      if is_closed(tab) {
        wait(15s)
        tab.click(if note == "" { "Add a note" } else { "Edit the note" })
        (first_in_box, is_unnoticed) = (tab.value(box), false)
      }

      match step {
        :enter(typed) => tab.type(box, typed.text)
        :cancel => tab.click("Cancel")
        :reload => tab.reload()
        :pause => wait(15s)
        :change(other) => if change_note(admin, id, other.text) is not none { is_unnoticed = true }
        :save => {
          (in_box, beside) = (tab.value(box), warning(tab))
          tab.click("Save")
          expect is_closed(tab) == not is_unnoticed
          if is_unnoticed or in_box == note {
            expect on_show(id) == (number, note)
          } else {
            expect on_show(id) == (number + 1, in_box)
            expect beside == came_out(number, note) or (beside.is_empty() and first_in_box == note)
          }

          is_unnoticed = false
        }
      }
    }
  })
}
