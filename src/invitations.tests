import tasks
import test_tabs { css, open_tab }
import server/scenarios { TestClient, kill, start, wait }
import ./account { join_by_form, joined }
import ./helpers { founder, housemate, id_of, leaving, let_in, open_titles }
import ./households
import ./main { play }

with scenarios

const dead_link = "That invitation has expired or been used. Ask for a new link."

test "a link takes a visitor through creating an account and into the household" with test_tabs {
  play(() => {
    ann = founder("Ann").open_tab("/")
    ann.click("Household")
    ann.type("Their name", "Bo")
    ann.click("Make a link")
    ann.click("Copy the link")
    link = ann.copied() else never
    address = "/join#{link.cut_text("/join#").1 else never}"

    bo = open_tab(address, browser: "phone")
    join_by_form(bo, "Bo")
    expect bo.is_visible("Join Ann's house?")
    bo.click("Join the household")
    bo.click("Household")
    expect bo.texts(css(".people .name")) == ["Ann", "Bo (you)"]
    expect not bo.is_visible("Make a link")
    bo.visit(address)
    expect bo.is_visible(dead_link)
  })
}

test "of three people who use one link at once, one gets in" {
  play(() => {
    ann = founder("Ann")
    code = ann.send(Server.invitations.create("Bo"))
    guests = ["Bo", "Cy", "Di"].map(name => joined(name))
    replies = tasks.map_index(3, i => guests[i].post_call(Server.invitations.accept(code)))
    expect replies.count(reply => reply.contains(dead_link)) == 2
    expect ann.send(Server.households.mine()).people.size == 2
  })
}

test "a link lasts for a week, unless it's withdrawn" with test_tabs {
  play(() => {
    (ann, bo) = (founder("Ann"), joined("Bo"))
    (kept, withdrawn) =
      (ann.send(Server.invitations.create("Bo")), ann.send(Server.invitations.create("Cy")))
    tab = ann.open_tab("/")
    tab.click("Household")
    tab.click("Withdraw the invitation to Cy")
    tab.close()
    expect bo.send(Server.invitations.accept(withdrawn)) fails e and e.message == dead_link

    wait(167h)
    expect bo.send(Server.invitations.preview(kept)).organizer_name == "Ann"
    wait(1h)
    expect bo.send(Server.invitations.accept(kept)) fails e and e.message == dead_link
    expect ann.open_tab("/household").texts(css(".invitations small")) == ["Expired"]
  })
}

test "withdrawing the link that Bo lost leaves his new one on the screen" with test_tabs {
  play(() => {
    ann = founder("Ann")
    _ = ann.send(Server.invitations.create("Bo"))
    tab = ann.open_tab("/household")
    tab.type("Their name", "Bo")
    tab.click("Make a link")
    tab.click(css(".invitations li:first-child button"))
    expect tab.count(css(".invitations li")) == 1 and tab.is_visible("Copy the link")
  })
}

fn code_in(link: Str) -> Text { Text(link.cut('#').1 else never) }

test "removing someone withdraws every unused link of that household" with test_tabs {
  play(() => {
    (ann, dee, eve) = (founder("Ann"), joined("Dee"), joined("Eve"))
    mals_code = founder("Mal").send(Server.invitations.create("Eve"))
    tab = ann.open_tab("/household")
    for name in ["Dee", "Dee", "Eve"] {
      tab.type("Their name", name)
      tab.click("Make a link")
      wait(1s)
    }

    [first, spare, eves] = tab.texts(css(".invitation-link")).map(link => code_in(link)) else never
    dee.send(Server.invitations.accept(first))
    wait(2s)
    tab.click("Options for Dee")
    tab.click("Remove")
    question = tab.texts(css("dialog"))[0]
    tab.click("Remove")

    if each(false, true) {
      kill()
      start([])
    }

    expect dee.send(Server.invitations.accept(spare)) fails e and e.message == dead_link
    expect eve.send(Server.invitations.accept(eves)) fails e and e.message == dead_link
    expect open_titles(dee) fails e and e.kind is :forbidden
    expect question.contains("Your unused invitations will stop working.")
    expect tab.count(css(".invitations li, .invitation-link")) == 0

    eve.send(Server.invitations.accept(mals_code))
    let_in(ann, dee, "Dee")
    expect ann.send(Server.households.mine()).people.map(it => it.name) == ["Ann", "Dee"]
  })
}

test "a link outlasts a removal that's canceled or refused, and a member's leaving" with test_tabs {
  play(() => {
    ann = founder("Ann")
    (bo, cy) = (housemate(ann, "Bo"), housemate(ann, "Cy"))
    tab = ann.open_tab("/household")
    tab.type("Their name", "Eve")
    for target in ["Make a link", "Options for Bo", "Remove", "Cancel"] { tab.click(target) }

    removing_cy = Server.households.remove_person(id_of(cy))
    expect bo.send(removing_cy) fails e and e.kind is :forbidden
    cy.send(leaving(cy))
    expect ann.send(removing_cy) fails e and e.kind is :not_found
    expect ann.send(Server.households.remove_person(id_of(ann))) fails e
      and e.message.contains("needs its organizer")

    wait(2s)
    joined("Eve").send(Server.invitations.accept(code_in(tab.texts(css(".invitation-link"))[0])))
    expect ann.send(Server.households.mine()).people.map(it => it.name) == ["Ann", "Bo", "Eve"]
  })
}

test "someone who opens a spare link just as they're removed doesn't get back in" {
  play(() => {
    ann = founder("Ann")
    dee = housemate(ann, "Dee")
    rejoining = dee.new_call(Server.invitations.accept(ann.send(Server.invitations.create("Dee"))))
    removing = ann.new_call(Server.households.remove_person(id_of(dee)))
    calls = [removing, copy rejoining]
    replies = simulate(only: [], () => tasks.map(calls, call => call.send()))
    expect replies[0].status() == 200 and replies[1].status() != 200
    expect open_titles(dee) fails e and e.kind is :forbidden
  })
}

type Guest = bo | cy
type Step = make(Guest) | withdraw(row: u8) | remove_elsewhere
type Steps = List<Step> where it.size <= 10

fn still_works(client: TestClient, link: Str) -> Bool {
  client.post_call(Server.invitations.preview(code_in(link))).status() == 200
}

test "each new link stays on the screen until it's withdrawn" (steps: Steps) with test_tabs {
  play(() => {
    (ann, lodger) = (founder("Ann"), joined("Di"))
    tab = ann.open_tab("/household")
    var links = List<Text>()
    for step in steps {
      rows = tab.count(css(".invitations li"))
      match step {
        :make(guest) => {
          tab.type("Their name", guest.name)
          tab.click("Make a link")
        }
        :withdraw(row) => if rows > 0 {
          tab.click(css(".invitations li:nth-child({row % rows + 1}) button"))
        }
        :remove_elsewhere => {
          let_in(ann, lodger, "Di")
          ann.send(Server.households.remove_person(id_of(lodger)))
          wait(1s)
          expect not links.any(link => still_works(ann, link))
        }
      }

      wait(1s)
      shown = tab.texts(css(".invitation-link"))
      links += shown.filter(link => not links.has(link))
      expect shown == links.filter(link => still_works(ann, link))
      expect shown.size == ann.send(Server.invitations.list()).size
    }
  })
}

test "only the organizer makes, sees and withdraws invitations" {
  play(() => {
    ann = founder("Ann")
    bo = housemate(ann, "Bo")
    _ = ann.send(Server.invitations.create("Cy"))
    withdrawing = Server.invitations.withdraw(ann.send(Server.invitations.list())[0].id)
    expect bo.send(Server.invitations.list()).is_empty()
    expect bo.send(Server.invitations.create("Mal")) fails e and e.kind is :forbidden
    expect bo.send(withdrawing) fails e and e.kind is :forbidden
    expect founder("Mal").send(withdrawing) fails e and e.kind is :not_found
  })
}

test "someone who is already in a household can't use up a link" {
  play(() => {
    ann = founder("Ann")
    accepting = Server.invitations.accept(ann.send(Server.invitations.create("Bo")))
    expect ann.send(accepting) fails e and e.message.contains("already in this household")
    expect founder("Mal").send(accepting) fails e and e.message.contains("only be in one")
    joined("Bo").send(accepting)
  })
}
