// The box for the editor's note on the review screen.
import test_tabs { css }
import server/scenarios { becomes_true, wait }
import ../share/figures { prairie }
import ../share/region { Region }
import ./fixtures { House, house, region_edit, release, withdraw }
import ./main { play }
import ./note_fixtures {
  change_note, march_1, march_15, Note, on_show, open_box, sold_out, warning,
}
import ./people_fixtures { editor, grower, signed_in }
import ./regions
import ./releases

with scenarios, test_tabs

const box = "A note to gardeners (optional)"
const march_8 = "Orders close on March 8."

fn replaces(number: Int, note: Str) -> List<Text> {
  ["Releasing will replace the note of edition {number}:", note]
}

fn drops(number: Int, note: Str) -> List<Text> {
  ["Releasing will drop the note of edition {number}:", note]
}

test "a note is kept until an editor clears it, even through a withdrawal" {
  play(() => {
    (gus, first, second) = (grower(), signed_in("admin"), editor())
    id = gus.send(Server.regions.add(prairie()))
    release(first, id, note: march_1)
    described = Region { ..prairie(), description: "Open farmland." }
    _ = gus.send(Server.regions.revise(id, region_edit(prairie(), described)))
    tab = second.open_tab("/releases/{id}")
    expect tab.value(box) == march_1 and warning(tab).is_empty()
    tab.click("Release edition 2")
    expect on_show(id) == (2, march_1)

    tab.click("Withdraw")
    tab.click("Withdraw it")
    expect tab.value(box) == march_1
    tab.reload()
    expect tab.value(box) == march_1
    tab.type(box, "")
    expect warning(tab) == drops(2, march_1)
    tab.click("Release edition 3")
    expect on_show(id) == (3, "")
    expect tab.value(box) == "" and warning(tab).is_empty()
  })
}

test "a note that's too long is kept in the box, and one of spaces drops the last" {
  play(() => {
    House { edda, lake, .. } = house()
    tab = open_box(edda, :review, lake)
    tab.type(box, "x".repeat(401))
    tab.click("Release edition 2")
    expect tab.is_visible("Keep this to 400 characters.") and tab.value(box) == "x".repeat(401)
    expect on_show(lake) == (1, march_1)

    tab.type(box, "   ")
    expect warning(tab) == drops(1, march_1)
    tab.click("Release edition 2")
    expect on_show(lake).0 == 2
    tab.click("See what gardeners see")
    expect tab.is_visible("Add a note") and not tab.is_visible("From the editor")
  })
}

test "another editor's note fills an untouched box, and is shown beside what was typed" {
  play(() => {
    (first, second) = (signed_in("admin"), editor())
    id = first.send(Server.regions.add(prairie()))
    for note in [march_1, march_1, ""] { release(first, id, note: note) }
    tab = second.open_tab("/releases/{id}")
    has_typed = each(true, false)
    if has_typed { tab.type(box, "Melons are back.") }
    expect warning(tab).is_empty()

    release(first, id, note: march_8)
    expect becomes_true(15s, () => tab.is_visible("Release edition 5"))
    expected = if has_typed { "Melons are back." } else { march_8 }
    expect tab.value(box) == expected
    expect warning(tab) == if has_typed { replaces(4, march_8) } else { [] }

    // She may not have noticed it arrive, so her first press is stopped.
    tab.click("Release edition 5")
    expect on_show(id) == (4, march_8) and tab.has_text(css("body"), "changed since")
    tab.click("Release edition 5")
    expect on_show(id) == (5, expected)
  })
}

test "a box that's been cleared or typed in stays so, though an edition has had the same words" {
  set_time_limit(2m)
  typed = each("", march_15)
  play(() => {
    (first, second) = (signed_in("admin"), editor())
    id = first.send(Server.regions.add(prairie()))
    release(first, id, note: march_1)
    tab = first.open_tab("/releases/{id}")
    tab.type(box, typed)
    for note in [typed, sold_out] {
      _ = change_note(second, id, note)
      wait(15s)
    }

    expect tab.value(box) == typed
    expect warning(tab) == if typed == "" { drops(3, sold_out) } else { replaces(3, sold_out) }
    tab.click("Release edition 4")
    expect on_show(id) == (3, sold_out)
    tab.click("Release edition 4")
    expect on_show(id) == (4, typed)
  })
}

test "a Release is stopped once if another came out while the page was releasing or withdrawing" {
  set_time_limit(2m)
  is_withdrawing = each(true, false)
  play(() => {
    (first, second) = (signed_in("admin"), editor())
    id = first.send(Server.regions.add(prairie()))
    release(first, id, note: march_1)
    tab = first.open_tab("/releases/{id}")
    tab.set_network(:late_reply(5s))
    for button in if is_withdrawing { ["Withdraw", "Withdraw it"] } else { ["Release edition 2"] } {
      tab.click(button)
    }

    release(second, id, note: sold_out)
    (number, _) = on_show(id)
    wait(20s)
    tab.type(box, march_15)
    tab.click("Release edition {number + 1}")
    expect on_show(id) == (number, sold_out)
    tab.click("Release edition {number + 1}")
    expect on_show(id) == (number + 1, march_15)
  })
}

test "another editor's withdrawal stops a Release once, and one's own doesn't" {
  is_own = each(true, false)
  play(() => {
    (first, second) = (signed_in("admin"), editor())
    id = first.send(Server.regions.add(prairie()))
    release(first, id, note: march_1)
    tab = first.open_tab("/releases/{id}")
    if is_own {
      for button in ["Withdraw", "Withdraw it"] { tab.click(button) }
    } else {
      withdraw(second, id)
      wait(15s)
      tab.click("Release edition 2")
      expect on_show(id) fails e and e.kind is :not_found
    }

    tab.click("Release edition 2")
    expect on_show(id) == (2, march_1)
  })
}

// Edda types, presses Release or leaves the screen, and the admin releases or withdraws.
type Step = enter(Note) | press | reload | leave_and_return | release(Note) | withdraw | pause
type Steps = List<Step> where it.size <= 8

test "whatever two editors do, a note only goes once the one who releases has been shown it" (
  first: Note,
  steps: Steps,
) {
  set_time_limit(5m)
  play(() => {
    (admin, edda) = (signed_in("admin"), editor())
    id = admin.send(Server.regions.add(prairie()))
    release(admin, id, note: first.text)
    tab = edda.open_tab("/releases/{id}")
    var number = 1, note: Text = first.text, is_withdrawn = false
    for step in steps + [Step.press, :press] {
      match step {
        :enter(typed) => tab.type(box, typed.text)
        :reload => tab.reload()
        :leave_and_return => {
          tab.click("Regions")
          tab.back()
        }
        :pause => wait(15s)
        :release(other) => {
          release(admin, id, note: other.text)
          (number, note, is_withdrawn) = (number + 1, other.text, false)
        }
        :withdraw => if not is_withdrawn {
          withdraw(admin, id)
          is_withdrawn = true
        }
        :press => {
          (in_box, warned) = (tab.value(box), warning(tab))
          tab.click(css("main form button"))
          if admin.send(Server.releases.review(id)).last?.number == number { continue }
          expect on_show(id) == (number + 1, in_box)
          if note == "" or note == in_box {
            expect warned.is_empty()
          } else {
            expect warned == if in_box == "" { drops(number, note) } else { replaces(number, note) }
          }

          (number, note, is_withdrawn) = (number + 1, in_box, false)
          expect tab.value(box) == note
        }
      }
    }
  })
}
