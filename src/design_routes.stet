// The routes for a quilter's designs.
import error
import server/db { Page, Tx }
import server/http { Created, SignedIn }
import server/owned
import server/rate
import server/sheets
import server/verbs { Verbs }
import ./chart
import ./design { Design }
import ./measure { Yards, yard }
import ./quote { Increment, Quote }
import ./saved

pub fn add_routes(edit router: http.Router<Text>) {
  router.query("GET /designs", list_designs)
  router.query("GET /designs/:id", show_design)
  router.query("GET /designs/:id/yardage", show_yardage)
  router.query("GET /designs/:id/chart.csv", download_chart)
  router.change("DELETE /designs/:id", remove_design)

  // This has room for the largest design, even if every letter of its names is escaped.
  router.with(http.Options { max_body: 2_000_000 }, group => {
    group.change("POST /designs", add_design)
    group.change("PUT /designs/:id", revise_design)
  })
}

type Quilter = SignedIn<Text>

// A change's idempotency key is kept for a day, and only this limits how many a quilter has. The
// burst is enough to add, revise and delete as many designs as they can keep.
const changes = rate.Rate { name: "changes", n: 1, per: 1s, burst: 5_000 }

// A quilter who isn't making changes too fast.
check Editor { quilter: Quilter }

Editor is verbs.Caller<Text> {
  checks = ["rate"]
  fn enter(by: Quilter, _request: http.Request) { rate.enforce(changes, by.id) }
  fn admit(take by: Quilter, _given: (), edit _tx: verbs.NoDatabase) -> Editor {
    Editor { quilter: by }
  }
}

fn list_designs(quilter: Quilter, edit tx: Tx, wanted: owned.Wanted<100>) -> Page<saved.Summary> {
  saved.list(edit tx, quilter.owner(), wanted.page())
}

fn show_design(quilter: Quilter, edit tx: Tx, id: Int) -> saved.Versioned {
  saved.find(edit tx, quilter.owner(), id)
}

fn add_design(editor: Editor, edit tx: Tx, plan: Design) -> Created<saved.Receipt> {
  Created(saved.add(edit tx, editor.quilter.owner(), plan))
}

fn revise_design(editor: Editor, edit tx: Tx, id: Int, edited: saved.Versioned) -> saved.Receipt {
  saved.revise(edit tx, editor.quilter.owner(), id, edited)
}

fn remove_design(editor: Editor, edit tx: Tx, id: Int) {
  saved.remove(edit tx, editor.quilter.owner(), id)
}

// The increment isn't saved with a design, since it changes from shop to shop.
data Shop is http.Query { increment: Increment = Yards { length: yard / 8 } }

fn show_yardage(quilter: Quilter, edit tx: Tx, id: Int, shop: Shop) -> Quote {
  quote.for_design(saved.find(edit tx, quilter.owner(), id).design, shop.increment)
}

// Without a fabric, the chart has them all.
data ChartOf is http.Query { fabric: Text? = none }

fn download_chart(
  quilter: Quilter,
  edit tx: Tx,
  id: Int,
  shop: Shop,
  wanted: ChartOf,
) -> http.Response {
  quoted = show_yardage(quilter, edit tx, id, shop).fabrics
  name = wanted.fabric else return sheets.download("cutting-chart.csv", chart.sheet_for(quoted))
  at = quoted.find_where(each => each.fabric == name)
    else fail error.not_found("the design has no fabric of this name")
  sheets.download("cutting-chart-{name}.csv", chart.sheet_for(quoted[at..=at]))
}
