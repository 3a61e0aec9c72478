// The routes by which an instructor follows the students.
import server/http { Request, Response, Staff }
import server/page
import server/verbs { Verbs }
import ./access
import ./state { database }
import ./tree_page
import ./views { WantedPage }
import ../share/wire { Comparison, ResultPage, ResultView }

pub fn add_routes(edit router: http.Router<Text>) {
  router.read("GET /results", list_results)
  router.read("GET /results/:id", show_comparison)
  router.read("GET /results/:id/tree", show_tree)
}

fn student_name(id: Str) -> Text {
  database.members().get(id)?.name else panic("accounts are never removed")
}

// Lists every dish, by student, including those that have no score yet.
fn list_results(instructor: Staff<Text>, request: Request, wanted: WantedPage) -> ResultPage {
  page = database.read(request, state => {
    state.dishes.all().page(wanted.from, wanted.limit, ((student, id), stored) => {
      (copy student, access.progress(instructor, id, stored))
    })
  })

  results = page.items.map(((student, dish)) => ResultView { student: student_name(student), dish })
  ResultPage { results, next: page.next }
}

fn show_comparison(instructor: Staff<Text>, request: Request, id: Str) -> Comparison {
  database.read(request, state => access.comparison(instructor, state, id))
}

fn show_tree(instructor: Staff<Text>, request: Request, id: Str) -> Response {
  page.html(200, tree_page.render(show_comparison(instructor, request, id)))
}
