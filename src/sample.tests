import test_tabs { css }
import server/scenarios
import ./account { signed_in }
import ./catalogs
import ./fixtures { grower }
import ./main { play }

test "only an admin loads the sample, only once, and it releases nothing"
    with scenarios, test_tabs {
  play(() => {
    (admin, gus) = (signed_in("admin"), grower())
    expect not gus.open_tab("/regions").is_visible("Load the sample")
    expect gus.send(Server.sample.load()) fails e and e.kind is :forbidden

    tab = admin.open_tab("/regions")
    tab.click("Load the sample")
    expect tab.count(css("tbody tr")) == 5 and not tab.is_visible("Load the sample")
    expect admin.send(Server.sample.load()) fails e
      and e.message.contains("no regions or varieties")
    expect admin.send(Server.catalogs.list()).is_empty()
  })
}
