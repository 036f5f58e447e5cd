import test_tabs { css }
import server/scenarios { checkpoint, wait }
import ./examples { terms_for }
import ./main { play }
import ./moves { handing_over, listing, proposing }
import ./observing { mail_to }
import ./people
import ./scene { Scene, scene_with_deal }
import ./users { choose_password, mailed_code, signed_in }

with scenarios, test_tabs

test "a consultant picks the new manager by name and address, and confirms" {
  play(() => {
    (scene, _, _) = scene_with_deal()
    Scene { eve, basin, .. } = scene
    since = checkpoint()
    for name in ["dee2", "flo"] {
      eve.send(Server.people.invite("dee", "{name}@example.com", :manager))
    }

    choose_password(mailed_code("dee2", since))
    scene.set_disabled("cy", true)

    tab = eve.open_tab("/sites/{basin}")
    tab.click("Hand over")
    tab.type("New manager", "example")
    expect tab.texts(css("[role=option]"))
      == ["bo (bo@example.com)", "dee (dee@example.com)", "dee (dee2@example.com)"]
    tab.type("New manager", "dee2")
    tab.press("enter")
    expect scene.manager_of(basin) == "ann"

    tab.click("Hand it over")
    expect tab.is_visible("Basin Lane · Managed by dee") and tab.count(css("dialog[open]")) == 0
    expect signed_in("dee2").open_tab("/sites/{basin}").is_visible("Basin Lane · Managed by you")

    tab.click("Hand over")
    tab.type("New manager", "ann (ann@example.com)")
    tab.click("Hand it over")
    expect tab.is_visible("Basin Lane · Managed by ann")
  })
}

test "only a consultant who doesn't manage a site is offered its handover" {
  play(() => {
    (scene, _, _) = scene_with_deal()
    Scene { ann, bo, eve, basin, levee, .. } = scene
    eve.send(listing(eve, levee, false))
    wait(24h * 27)
    for manager in [ann, bo] {
      expect not manager.open_tab("/sites/{basin}").is_visible("Hand over")
    }

    scene.make_consultant("ann")
    expect not ann.open_tab("/sites/{basin}").is_visible("Hand over")
    expect ann.open_tab("/sites/{levee}").is_visible("Hand over")
  })
}

test "the dialog says why a handover is refused, and Cancel changes nothing" {
  play(() => {
    (scene, _, _) = scene_with_deal()
    tab = scene.eve.open_tab("/sites/{scene.basin}")
    tab.click("Hand over")
    tab.type("New manager", "bo (bo@example.com)")
    tab.click("Hand it over")
    expect tab.screen()
      .contains("bo manages Levee, which has a deal or an open offer with this site.")

    tab.type("New manager", "dee (dee@example.com)")
    tab.click("Cancel")
    expect scene.manager_of(scene.basin) == "ann" and tab.count(css("dialog[open]")) == 0
  })
}

test "a consultant is asked again if the site changes hands while they pick" {
  play(() => {
    (scene, _, _) = scene_with_deal()
    admin = scene.admin
    tab = scene.eve.open_tab("/sites/{scene.basin}")
    tab.click("Hand over")
    tab.type("New manager", "dee (dee@example.com)")
    admin.send(handing_over(admin, scene.basin, "cy"))
    wait(10s)
    tab.click("Hand it over")
    expect scene.manager_of(scene.basin) == "cy" and tab.screen().contains("takes over from cy")
    tab.click("Hand it over")
    expect scene.manager_of(scene.basin) == "dee"
  })
}

test "a handover whose reply is lost is made and mailed once" {
  play(() => {
    (scene, _, _) = scene_with_deal()
    (tab, since) = (scene.eve.open_tab("/sites/{scene.basin}"), checkpoint())
    tab.click("Hand over")
    tab.type("New manager", "dee (dee@example.com)")
    tab.set_network(:lost_reply(1))
    tab.click("Hand it over")
    expect mail_to("dee", since).size == 1
    expect tab.is_visible("Basin Lane · Managed by dee") and tab.count(css("dialog[open]")) == 0
  })
}

test "the old manager can't accept from a screen that they still had open" {
  play(() => {
    (scene, _, park) = scene_with_deal()
    Scene { ann, cy, dee, basin, .. } = scene
    id = cy.send(proposing(cy, basin, park, terms_for(5, first: 15, last: 19)))
    tab = ann.open_tab("/deals/{id}")
    expect tab.texts(css("nav .badge")) == ["1"]
    tab.set_network(:late_request(5s))
    tab.click("Accept 25 loads")
    scene.hand(basin, "dee")
    tab.set_network(:ok)
    wait(1m)
    expect tab.screen().contains("There's no such deal.")
    expect dee.open_tab("/deals/{id}").is_visible("Accept 25 loads")
  })
}
