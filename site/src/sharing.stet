// Buttons that copy a link to a ride, or to a dare that's made from it.
import browser
import icons { Icon }
import widgets/toasts
import ./address
import ./rules/ride { Ride }

// Links are copied through this port, so that a test can refuse them as a browser may.
pub port Copier {
  write(link: Str) within forever -> copied | refused
}

pub data BrowserCopier {}

pub BrowserCopier is Copier {
  fn write(self, link: Str) -> Copier.write {
    if await Clipboard.write(link) { :copied } else { :refused }
  }
}

pub view ShareButtons(ride: Ride) {
  <button
    class="small"
    on.click={await copy_link(address.link_to_ride(ride.phrase), "Copied a link to this ride.")}
  >
    <Icon name={icons.link}/>
    "Copy link"
  </button>
  if ride.is_home() {
    <button
      class="small"
      on.click={
        await copy_link(
          address.link_to_dare(ride.phrase),
          "Copied a link that dares a friend to match this ride.",
        )
      }
    >
      <Icon name={icons.swords}/>
      "Dare a friend"
    </button>
  }
}

fn copy_link(take link: Text, take notice: Text) {
  if await Copier.write(link) is :copied {
    toasts.show(notice, kind: :success)
  } else {
    toasts.show("This browser wouldn't copy the link, so here it is: {link}", duration: 0s)
  }

  // The newest notice is the last, which is out of sight if many have been left open.
  await next_draw()
  document.query_selector(".toast:last-child")?.scroll_into_view(block: :nearest)
}
