import calls { Edit }
import test_tabs { css }
import server/scenarios { kill, start, TestClient }
import ./account { joined, signed_in }
import ./main { play }
import ./people { id_of, invited }

with scenarios

fn number_of(client: TestClient) -> Int { client.send(Server.account.my_number()) }

test "everyone sees their own number, which outlasts a new name and a restart" with test_tabs {
  play(() => {
    everyone = [signed_in("admin"), joined("ann"), invited("bo").0]
    expect everyone.map(number_of) == [1, 2, 3]
    _ = everyone[2].send(Server.account.rename(Edit.of("bo", "ann")))
    kill()
    start([])
    expect everyone.map(number_of) == [1, 2, 3]
    expect everyone[2].open_tab("/account").texts(css(".player-number")) == ["#3"]
  })
}

test "a withdrawn invitation's number goes to nobody else, and a repeated one keeps its own" {
  play(() => {
    admin = signed_in("admin")
    admin.send(Server.people.invite("di", "di@example.com", :attendee))
    admin.send(Server.people.withdraw(id_of(admin, "di")))
    if each(true, false) {
      kill()
      start([])
    }

    expect number_of(joined("ed")) == 3
    admin.send(Server.people.invite("Fay", "fay@example.com", :attendee))
    expect number_of(joined("gus")) == 5
    expect number_of(invited("fay").0) == 4
  })
}
