// A link can put a phrase or a dare in the page's address. Each is taken out once the player has
// replaced it, since a reload would bring it back.
import router

pub fn forget_phrase() {
  if router.query("ride") is none { return }
  dare = router.query("dare") else return router.replace("/")
  router.replace("/?dare={dare}")
}

pub fn forget_dare() {
  if router.query("dare") is none { return }
  phrase = router.query("ride") else return router.replace("/")
  router.replace("/?ride={phrase}")
}
