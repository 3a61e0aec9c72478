// The addresses that the page is served at.
import server/scenarios { anonymous }
import ./page_steps { play }

with scenarios

test "the page takes over no path of the API's" {
  play(() => {
    browser = anonymous().with_header("accept", "text/html")
    expect browser.get("/").contains("<title>Cells Under Scarce Light</title>")
    expect browser.get("/dishes").status() == 401 and browser.get("/join").status() == 405
    for reply in [browser.get("/nothing"), browser.post("/nothing", "")] {
      expect reply.text_at("error") == "no_route"
    }
  })
}
