import test_tabs { css }
import server/scenarios { anonymous }
import ../share/figures { melon, radish }
import ./account { joined }
import ./fixtures { editor, grower }
import ./main { play }

test "the table lists each variety's figures, in order of crop" with scenarios, test_tabs {
  play(() => {
    gus = grower()
    for variety in [radish(), melon()] { _ = gus.send(Server.varieties.add(variety)) }
    tab = gus.open_tab("/varieties")
    expect tab.texts(css("tbody td"))
      == ["Amber", "Melon", "10.0", "900", "Ruby", "Radish", "5.0", "300"]
  })
}

test "only a grower adds a variety, and gardeners can't list them" with scenarios {
  play(() => {
    (adding, ann) = (Server.varieties.add(melon()), joined("ann"))
    expect editor().send(adding) fails e and e.message.starts_with("Only a grower can")
    expect ann.send(adding) fails e and e.kind is :forbidden
    expect ann.send(Server.varieties.list()) fails e and e.kind is :forbidden
    expect anonymous().send(Server.varieties.list()) fails e and e.kind is :signed_out
  })
}
