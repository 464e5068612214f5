import test_tabs { css }
import server/scenarios
import ./account { joined, signed_in }
import ./main { play }
import ./people { invited }

test "a teacher's list has their own classes, and a lead teacher's has everyone's"
    with scenarios, test_tabs {
  play(() => {
    ((ann, _), (bo, _)) = (invited("ann", :teacher), invited("bo", :teacher))
    _ = bo.send(Server.classes.create(Details { title: "Yin" }))
    tab = ann.open_tab("/studio")
    expect tab.is_visible("No classes yet")
    tab.click("New class")
    tab.type("Name", "Sunrise flow")
    tab.click("Create")
    tab.visit("/studio")
    expect tab.texts(css(".row-link")) == ["Sunrise flow"]
    expect signed_in("admin").open_tab("/studio").texts(css(".row-link")) == ["Sunrise flow", "Yin"]
  })
}

test "a member can't plan a class" with scenarios, test_tabs {
  play(() => {
    mia = joined("mia")
    expect mia.open_tab("/studio").is_visible("Only teachers can plan classes.")
    expect mia.send(Server.classes.create(Details { title: "Yin" })) fails e
      and e.kind is :forbidden
  })
}
