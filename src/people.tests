import calls { Seen }
import test_tabs { css, open_tab }
import server/scenarios { TestClient, anonymous, checkpoint, wait }
import ./account { mailed_code, signed_in }
import ./depots { Depot }
import ./main { play }
import ./people
import ./reset
import ./roles { Role }
import ./scene { company }

// Returns someone whom the first manager has invited, and their account's id.
pub fn invited(name: Str, role: Role = :dispatcher) -> (TestClient, Text) {
  (admin, since) = (signed_in("admin"), checkpoint())
  admin.send(Server.people.invite(name, "{name}@example.com", role))
  anonymous().send(Server.reset.set_password(mailed_code(name, since), "a-password"))
  (signed_in(name), id_of(admin, name))
}

fn id_of(staff: TestClient, name: Str) -> Text {
  everyone = staff.send(Server.people.list())
  copy (everyone.first_where(it => it.email == "{name}@example.com") else panic("not listed")).id
}

test "a manager invites another, demotes them, and disables them" with scenarios, test_tabs {
  play(() => {
    (office, since) = (signed_in("admin").open_tab("/people"), checkpoint())
    office.click("Invite someone")
    office.type("Their name", "ann")
    office.type("Their email", "ann@example.com")
    office.type("Their role", "Fleet manager")
    office.click("Invite")
    anonymous().send(Server.reset.set_password(mailed_code("ann", since), "a-password"))

    ann = signed_in("ann")
    expect ann.send(Server.people.list()).size == 2
    office.click("Change ann@example.com")
    office.click("Make dispatcher")
    expect ann.send(Server.people.list()) fails e and e.kind is :forbidden
    office.click("Change ann@example.com")
    office.click("Disable")
    expect ann.send(Server.people.list()) fails e and e.kind is :signed_out
  })
}

test "a manager can disable another, even the first, but not themselves" with scenarios {
  play(() => {
    ((ann, ann_id), first) = (invited("ann", :manager), signed_in("admin"))
    ann.send(Server.people.set_disabled(id_of(ann, "admin"), true))
    expect first.send(Server.people.list()) fails e and e.kind is :signed_out
    expect ann.send(Server.people.set_disabled(ann_id, true)) fails e and e.kind is :forbidden
  })
}

test "a manager says where someone works, and closing that depot leaves them with none"
    with scenarios, test_tabs {
  play(() => {
    (firm, since) = (company(), checkpoint())
    office = firm.manager.open_tab("/people")
    office.click("Invite someone")
    office.type("Their name", "ann")
    office.type("Their email", "ann@example.com")
    office.type("Their depot", "Nagoya")
    office.click("Invite")
    anonymous().send(Server.reset.set_password(mailed_code("ann", since), "a-password"))
    ann = signed_in("ann")
    expect ann.send(Server.account.me()).desk == firm.depot("Nagoya")

    office.type("Depot of ann@example.com", "None (only looks)")
    expect ann.send(Server.account.me()).desk is none
    office.type("Depot of ann@example.com", "Osaka")
    osaka = Depot { id: firm.depot("Osaka"), name: "Osaka", is_between: true }
    expect ann.send(Server.account.me()).desk == osaka.id
    firm.manager.send(Server.depots.close(Seen.of(osaka)))
    expect ann.send(Server.account.me()).desk is none
  })
}

test "a manager finds who works at a depot by searching for it" with scenarios, test_tabs {
  play(() => {
    firm = company()
    _ = (firm.dispatcher("ann", "Tokyo"), firm.dispatcher("bo", "Osaka"))
    office = firm.manager.open_tab("/people")
    office.type(css("input[type=search]"), "Tokyo")
    wait(2s)
    expect office.texts(css("tbody td:first-child")) == ["ann"]
  })
}

test "the search finds people by all that their row shows, and by nothing else"
    with scenarios, test_tabs {
  play(() => {
    firm = company()
    (_, (_, bo_id)) = (firm.dispatcher("ann", "Tokyo"), invited("bo", :manager))
    firm.manager.send(Server.people.set_disabled(bo_id, true))
    firm.manager.send(Server.people.invite("cy", "chie@example.com", :manager, firm.depot("Osaka")))
    rows: List<List<Text>> = [
      ["ann", "ann@example.com", "Dispatcher", "Tokyo"],
      ["bo", "bo@example.com", "Fleet manager", "Disabled", "None (only looks)"],
      ["cy", "chie@example.com", "Fleet manager", "Invited", "Osaka"],
      ["Fleet manager", "admin@example.com", "None (only looks)"],
    ]

    office = firm.manager.open_tab("/people")
    for words in rows.flat_map(row => row) + [firm.depot("Tokyo"), bo_id] {
      office.type(css("input[type=search]"), words)
      wait(2s)
      found = office.texts(css("tbody tr:has(select) td:first-child"))
      expect (words, found) == (words, rows.filter(row => row.has(words)).map(row => row[0]))
    }
  })
}

test "a dispatcher can't choose their own depot" with scenarios {
  play(() => {
    (firm, (ann, id)) = (company(), invited("ann"))
    expect ann.send(Server.people.set_desk(id, firm.depot("Tokyo"))) fails e
      and e.kind is :forbidden
  })
}

test "someone whose invitation was withdrawn can't be given a depot" with scenarios {
  play(() => {
    firm = company()
    firm.manager.send(Server.people.invite("Ann", "ann@example.com", :dispatcher))
    id = id_of(firm.manager, "ann")
    firm.manager.send(Server.people.withdraw(id))
    expect firm.manager.send(Server.people.set_desk(id, firm.depot("Tokyo"))) fails e
      and e.message == "That person's invitation has been withdrawn."
  })
}
