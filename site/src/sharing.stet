// Sending a welcome as a link, and opening one that was sent.
import browser
import icons { Icon }
import router
import widgets/dialog
import widgets/toasts
import ./drawing { traveler }
import ./link { Gift }
import ./studio
import ./welcome

action copy_link() {
  skip if running

  packed = link.write(Gift { name: welcome.name, picture: welcome.picture }) else {
    toasts.show("A link can't hold more than {link.most_marks} marks.", kind: :error)
    return
  }

  if await Clipboard.write("{window.location.href.cut('#').0}#{packed}") {
    toasts.show("Link copied. The whole drawing is in it.", kind: :success)
  } else {
    toasts.show("This browser wouldn't copy the link.", kind: :error)
  }
}

action keep_gift() {
  skip if running

  welcome.catch_up()
  if welcome.has_own {
    detail = "This browser keeps one welcome, so this one would take the place of yours."
    if not await dialog.confirm(
      "Replace your own drawing?",
      detail: detail,
      accept: "Replace",
      is_destructive: true,
    ) {
      return
    }
  }

  welcome.keep_gift()
  studio.choose(traveler)
  router.replace("#")
}

pub view ShareButton() {
  <button on.click={copy_link()}><Icon name={icons.link}/>"Copy a link to send"</button>
}

pub view GiftButtons() {
  <div class="row">
    <button on.click={keep_gift()}><Icon name={icons.pencil}/>"Draw on this one"</button>
    <button class="ghost" on.click={router.push("#")}>"Go to my own"</button>
  </div>
}
