// The link that takes a friend to a house, and the button that copies it.
import browser
import router
import ../rules/link { link_to }
import ../rules/progress { House }

// A test's browser never refuses to copy, so this lets a test stand in for one that does.
pub port Copier {
  write(text: Str) within forever -> copied | refused
}

pub data BrowserCopier {}

pub BrowserCopier is Copier {
  fn write(self, text: Str) -> Copier.write {
    if await Clipboard.write(text) { :copied } else { :refused }
  }
}

pub view SendHouse(house: House) {
  var origin = window.origin
  var notice = ""
  live link = link_to(house, @origin, router.url)

  action copy_link() {
    skip if running

    @notice = ""
    @notice = if await Copier.write(@link) is :copied {
      "Copied."
    } else {
      "This browser wouldn't copy it. Select the link instead."
    }
  }

  <div class="sending">
    <p>
      "That was house number {house}. Send a friend this link, and see whom they think they met."
    </p>
    <p class="address">{@link}</p>
    <button on.click={copy_link()}>"Copy the link"</button>
    <p role="status">{@notice}</p>
  </div>
}
