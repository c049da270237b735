// The clipboard, behind a port so that a test can have it refuse.

pub port Copier {
  // The browser may ask the reader first, so there's no time limit.
  write(text: Str) within forever -> copied | refused
}

pub data BrowserCopier {}

pub BrowserCopier is Copier {
  fn write(self, text: Str) -> Copier.write {
    if await Clipboard.write(text) { :copied } else { :refused }
  }
}
