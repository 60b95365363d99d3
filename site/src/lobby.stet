// Keeps the puzzle on the board in step with the page's address.
import router
import widgets/toasts
import ./choice { Choice }
import ./gallery
import ./session

live requested = router.query("puzzle")

task follow_address {
  restart on @requested

  wanted = choice.from_key(@requested else "") else {
    if @requested is not none {
      toasts.show("There's no puzzle at that address.", kind: :warning)
    }

    last = choice.from_key(session.progress.last_played() else "") else Choice.exhibit(1)
    router.replace("?puzzle={last.key()}")
    return
  }

  match wanted {
    :exhibit(number) => session.open(wanted, gallery.exhibits[number - 1].puzzle())
  }
}
