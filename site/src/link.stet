// The page's address, which names the numbered market that's open.
import browser
import router
import widgets/toasts
import ./branch/numbered
import ./stop { Stop }

// What follows `?market=`, however that's capitalized.
fn slug() -> Text? {
  query = try router.url.cut('#').0.cut('?').1
  names = query.split('&').list().map(parameter => parameter.cut('=').0)
  router.query(try names.first_where(name => name.equals_no_case_ascii("market")))
}

pub fn destination() -> Stop? { :branch(try numbered.from_slug(try slug())) }

pub fn leads_nowhere() -> Bool { slug() is not none and destination() is none }

pub fn point_to(open: Stop) {
  match open {
    :branch(market) => router.replace("?market={market.slug()}")
    :main(_) => if slug() is not none { router.replace("/") }
  }
}

pub action copy_address() {
  skip if running

  if await Clipboard.write("{window.origin}{router.url.cut('#').0}") {
    toasts.show("Link copied.", kind: :success, duration: 3s)
  } else {
    toasts.show("This browser wouldn't copy the link, but it's in the address bar.", kind: :error)
  }
}
