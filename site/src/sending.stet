// Sending a course as a link, and being sent one.
import browser
import icons { Icon }
import widgets/dialog
import widgets/toasts

import ./courses { Choice }
import ./library
import ./rules/design { Design }
import ./rules/link { address_of }

pub view CopyLink(design: Design) {
  var is_copying_by_hand = false
  var link = ""

  fn copy_link() {
    @link = window.origin + address_of(design)
    if await Clipboard.write(@link) {
      toasts.show("Link copied.", kind: :success)
    } else {
      @is_copying_by_hand = true
    }
  }

  <button on.click={await copy_link()}><Icon name={icons.link}/>"Copy link"</button>
  if @is_copying_by_hand {
    <dialog.Dialog aria-label="Link" on.close={@is_copying_by_hand = false}>
      <label>
        "This browser wouldn't copy the link. Here it is:" <input readonly value={@link}/>
      </label>
      <button on.click={@is_copying_by_hand = false}>"Done"</button>
    </dialog.Dialog>
  }
}

// What came of the link that the page was opened by.
pub view Arrival() {
  fn keep(design: Design) {
    library.save(design) catch failure { toasts.show(failure.reason, kind: :error) }
  }

  if library.link == :broken {
    <p class="remark urgent broken-link" role="alert">
      "That link can't be opened. It's been cut short or changed, or its course isn't allowed."
    </p>
  }

  if library.guest is some(design) {
    <div class="guest">
      <p class="hint">"This course was sent to you. It isn't in your list yet."</p>
      <Choice course={:made(design)}/>
      <div class="buttons">
        <button on.click={keep(design)}><Icon name={icons.bookmark}/>"Keep this course"</button>
        <CopyLink design={design}/>
      </div>
    </div>
  }
}
