// The messages along the bottom. A lasting one stays until it's dismissed, so the page and its
// dialogs make room for it. Those are the message of calls and any about a saved evening, and they
// alone have the toasts' kind :warning.
import browser
import icons { Icon }
import widgets/toasts
import ../announcer
import ../state/deeds
import ../state/session

live message_of_calls = announcer.message_of_calls(session.tonight)

// The toast goes when this task does, so it never has a call that's been withdrawn or scored.
task show_message_of_calls {
  restart on @message_of_calls

  seen = copy session.tonight.in_message()
  if seen.is_empty() { return }
  _ = await toasts.show_with_button(@message_of_calls, "Got it", kind: :warning, duration: 0s)
  deeds.dismiss(seen)
}

var lasting_height = 0.0

fn measure() {
  lasting = document.query_selector_all(".toast[data-kind=warning]").list()
  @lasting_height = lasting.sum(it => it.get_bounding_client_rect().height)
}

// style.css keeps everything else out of that much of the window. A dialog that gets shorter could
// lose sight of the field that's being typed in.
task make_room {
  restart on @lasting_height

  document.document_element.style.set_property("--lasting-height", "{@lasting_height}px")
  if document.query_selector("dialog input:focus") is some(field) {
    field.scroll_into_view(block: :center)
  }
}

pub view Messages() {
  fn watch(holder: HTMLElement) {
    list = holder.query_selector(".toasts") else panic("the list is always drawn")
    ResizeObserver(_ => measure()).observe(list)
  }

  <div on.mount={watch(element)}>
    <toasts.ToastList>
      view icon(kind) {
        if kind == :warning { <ScrollHint/> }
      }
    </toasts.ToastList>
  </div>
}

// A phone has no scroll bar to show that there's more.
view ScrollHint() {
  var overflows = false

  fn watch(hint: HTMLElement) {
    toast = hint.closest(".toast") else panic("an icon is drawn in its toast")
    ResizeObserver(_ => {
      @overflows = toast.scroll_height > toast.client_height
      measure()
    }).observe(toast)
  }

  <small class="scroll-hint" aria-hidden="true" hidden={not @overflows} on.mount={watch(element)}>
    <Icon name={icons.chevrons_up_down}/>"Scroll"
  </small>
}
