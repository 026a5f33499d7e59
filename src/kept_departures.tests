// Ann sends K just as Bo keeps it. They both work at Nagoya, where K is the only trailer.
import test_tabs { css }
import server/scenarios { TestClient, wait }
import ./main { play }
import ./run_log
import ./scene { Company, four_depots }

with scenarios, test_tabs

data Nagoya { firm: Company, ann: TestClient, bo: TestClient, rice: Text }

fn nagoya() -> Nagoya {
  firm = four_depots()
  firm.add_trailer("K", "Nagoya", "Osaka", 20)
  (ann, bo) = (firm.dispatcher("ann", "Nagoya"), firm.dispatcher("bo", "Nagoya"))
  Nagoya { firm, ann, bo, rice: bo.send(firm.booking("Nagoya", "Osaka", 9, cargo: "rice")) }
}

// Where each run in the log went.
fn logged(firm: Company) -> List<Text> {
  firm.manager.send(Server.run_log.page(none, none)).runs.map(it => it.to)
}

fn kept_for(firm: Company) -> Text? { firm.outlook("K").kept_for?.cargo }

const refusal = "K has just been kept for a load to Osaka, so it wasn't sent."
const warning = "K is kept for the load to Osaka on Mar 9 (rice). Sending it ends that."

test "a trailer that has just been kept doesn't leave until the dialog has said so" {
  play(() => {
    Nagoya { firm, ann, bo, rice } = nagoya()
    tab = ann.open_tab("/")
    tab.click("To Tokyo")
    tab.click("Send K")
    bo.send(firm.keeping(rice, "K"))
    tab.click("Record departure")
    expect logged(firm).is_empty() and kept_for(firm) == "rice"
    expect firm.outlook("K").trailer.place == :standing(firm.depot("Nagoya"))
    expect tab.is_visible(refusal)
    wait(5s)
    expect tab.has_text(css("dialog"), warning)
    tab.click("Record departure")
    expect logged(firm) == ["Tokyo"] and kept_for(firm) is none
  })
}
