// What the page says after a save, whichever form it came from.
import test_tabs { BrowserTab, css }
import server/scenarios { wait }
import ./fixtures { open_duel, warnings }
import ./main { play }

with scenarios, test_tabs

// A form, with what to type in it. If that makes it ask a question, `answer` is the button to
// press.
data Entry { address: Text, opener: Text?, field: Text, typed: Text, answer: Text? = none }

const entries = [
  Entry { address: "/organize/systems", opener: "Edit Saga", field: "Name", typed: "Saga II" },
  Entry {
    address: "/organize/systems",
    opener: "Edit Saga",
    field: "Allowed point gap",
    typed: "2",
    answer: "Change it",
  },
  Entry {
    address: "/organize/systems",
    opener: "Edit Saga",
    field: "Points limit",
    typed: "200",
    answer: "Change it",
  },
  Entry { address: "/organize/sessions", opener: "Edit Morning", field: "Name", typed: "Brunch" },
  Entry {
    address: "/organize/convention",
    opener: none,
    field: "Convention name",
    typed: "Skirmish",
  },
  Entry {
    address: "/organize/convention",
    opener: none,
    field: "Time zone",
    typed: "Asia/Tokyo",
    answer: "Change it",
  },
  Entry { address: "/units", opener: "Edit ann 300", field: "Points", typed: "290" },
]

fn shows(tab: BrowserTab, entry: Entry) -> Bool {
  if entry.opener is none { return tab.value(entry.field) == entry.typed }
  tab.count(css("dialog")) == 0 and tab.has_text(css("main ul"), entry.typed)
}

test "a change that was saved leaves no warning, then or later, whatever was asked first" {
  set_time_limit(5m)
  play(() => {
    (hall, ann, _, _) = open_duel()
    entry = entries[each(0..entries.size)]
    tab = (if entry.address == "/units" { ann.client } else { hall.admin }).open_tab(entry.address)
    if entry.opener is some(opener) { tab.click(opener) }
    tab.type(entry.field, entry.typed)
    if entry.field == "Time zone" { tab.click(entry.typed) }
    if entry.answer is some(answer) {
      tab.click("Save")
      wait(12s)
    }

    tab.set_network(each(:ok, :lost_reply(1), :late_reply(5s)))
    tab.click(entry.answer else "Save")
    wait(10s)
    expect shows(tab, entry) and warnings(tab) == []

    if each(true, false) { tab.click("Schedule") } else { tab.reload() }
    wait(20s)
    expect warnings(tab) == []
    tab.visit(entry.address)
    expect shows(tab, entry) and warnings(tab) == []
  })
}
