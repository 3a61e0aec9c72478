// The routes that serve the page in site/. It holds no data, and plays through the other routes.
import server/http { StaticSite }

// Its addresses are listed one by one, so that any other path still gets the API's own refusal.
pub fn add_routes(edit router: http.Router<Text>, page: StaticSite) {
  router.public_assets("GET /assets/*", page)
  router.public_site("GET /", page)
  router.public_site("GET /dish/*", page)
  router.public_site("GET /class/*", page)
}
