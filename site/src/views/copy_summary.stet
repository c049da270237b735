// The button that copies the summary, and what came of pressing it.
import icons { Icon }
import ../selection
import ../summary

pub view CopySummary() {
  var is_copied = false

  action copy_summary() {
    restart if running

    // The message is cleared first, so that a second press is announced too.
    @is_copied = false
    @is_copied = await Clipboard.write(summary.text())
  }

  // The summary spells out both of these, and depends on nothing else that changes.
  task forget_press {
    restart on selection.query(), selection.certainty

    copy_summary.stop()
    @is_copied = false
  }

  <div class="copy-summary">
    <button class="small" on.click={copy_summary()}>
      <Icon name={icons.clipboard_copy}/>"Copy summary"
    </button>
    <p role="status">
      if @is_copied { "Copied." }
    </p>
  </div>
}
