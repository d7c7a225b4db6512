// All that the page copies to the clipboard goes through here.
import widgets/toasts

// A test's browser never refuses to copy, so a test stands in for it here.
pub port Copier {
  copy_text(text: Str) within forever -> copied | refused
}

pub data BrowserCopier {}

pub BrowserCopier is Copier {
  fn copy_text(self, text: Str) -> Copier.copy_text {
    if await Clipboard.write(text) { :copied } else { :refused }
  }
}

// Copies some text, and tells the player how that went.
pub fn copy_and_tell(text: Str, if_copied: Str, if_refused: Str) {
  if await Copier.copy_text(text) is :copied {
    toasts.show(if_copied, kind: :success)
  } else {
    toasts.show(if_refused, kind: :error)
  }
}
