import tasks
import server/scenarios { anonymous }
import server/two_worlds
import ../share/figures { melon, on }
import ./account { joined, signed_in }
import ./fixtures { Company, company, release, withdraw }
import ./main { play }
import ./varieties
import ../share/variety

with scenarios

fn with_catalogs() -> Company {
  firm = company()
  for id in [copy firm.valley, copy firm.moor] { release(firm.edda, id) }
  firm
}

test "a sowing is taken on the first and last listed days, and not a day outside them" {
  play(() => {
    (firm, ann) = (with_catalogs(), joined("ann"))
    for date in [on(:may, 11), on(:june, 18)] {
      ann.send(Server.gardens.plan(firm.valley, firm.melon, date))
    }

    for date in [on(:may, 10), on(:june, 19), on(:january, 1)] {
      expect ann.send(Server.gardens.plan(firm.valley, firm.melon, date)) fails e
        and e.message.ends_with("which is May 11 – Jun 18.")
    }

    expect ann.send(Server.gardens.mine()).sowings.map(it => it.date)
      == [on(:may, 11), on(:june, 18)]
  })
}

test "a sowing is judged by the edition on show in the gardener's own region" {
  play(() => {
    (firm, ann) = (with_catalogs(), joined("ann"))
    expect ann.send(Server.gardens.plan(firm.moor, firm.melon, on(:june, 11))) fails e
      and e.message == "That variety isn't in this region's catalog."
    firm.revise_melon(melon(warmth: 1_182))
    ann.send(Server.gardens.plan(firm.valley, firm.melon, on(:june, 1)))
    release(firm.edda, firm.valley)
    expect ann.send(Server.gardens.plan(firm.valley, firm.melon, on(:june, 2))) fails e
      and e.message.ends_with("which is May 11.")

    on_the_moor = Server.gardens.plan(firm.moor, firm.radish, on(:june, 11))
    expect ann.send(on_the_moor) fails e
      and e.message.starts_with("Your garden is in another region.")
    expect anonymous().send(on_the_moor) fails e and e.kind is :signed_out
    withdraw(firm.edda, firm.moor)
    expect ann.send(Server.gardens.choose_region(firm.moor)) fails e and e.kind is :not_found
  })
}

test "sowings that are sent at once are all kept, and a repeated one only once" {
  play(() => {
    simulate(only: [], () => {
      (firm, ann) = (with_catalogs(), joined("ann"))
      plans = [1, 2, 2, 3].map(day => Server.gardens.plan(firm.valley, firm.melon, on(:june, day)))
      replies = tasks.map_index(plans.size, i => ann.post_call(plans[i]))
      expect replies.count(reply => reply.status() == 200) == 3
      expect ann.send(Server.gardens.mine()).sowings.map(it => it.date.day).sorted() == [1, 2, 3]
    })
  })
}

test "a full garden takes no more until a sowing is removed" {
  set_time_limit(2m)
  play(() => {
    (firm, ann) = (company(), joined("ann"))
    ids = ["A", "B", "C"].map(name => firm.gus.send(Server.varieties.add(variety.Variety {
      ..melon(warmth: 1),
      name,
    })))

    release(firm.edda, firm.valley)
    for id in ids {
      for day in 130..230 {
        ann.send(Server.gardens.plan(firm.valley, id, calendar.date_on(day)))
      }
    }

    one_more = Server.gardens.plan(firm.valley, firm.melon, on(:june, 1))
    expect ann.send(one_more) fails e and e.message.contains("room for 300 sowings")
    ann.send(Server.gardens.remove(ann.send(Server.gardens.mine()).sowings[0].id))
    ann.send(one_more)
  })
}

test "nobody else, not even an admin, can tell what's in a garden" {
  set_time_limit(5m)
  two_worlds.run(play, worlds => {
    (firm, ann, bo) = (with_catalogs(), joined("ann"), joined("bo"))
    _ = worlds.secretly(owner: ann, outsiders: [bo, signed_in("admin")], () => {
      ann.post_call(Server.gardens.plan(firm.valley, firm.melon, on(:june, 1)))
    })
  })
}
