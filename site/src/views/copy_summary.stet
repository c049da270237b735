// The button that copies the summary, and what came of pressing it.
import icons { Icon }
import ../copier { Copier }
import ../selection
import ../summary

type Press = copied | refused(text: Text)

pub view CopySummary() {
  // The summary spells these out in its link, and depends on nothing else that changes.
  live choices = selection.query()
  var pressed_for = @choices
  var press: Press? = none

  action copy_summary() {
    restart if running

    // The message is cleared first, so that a second press is announced too.
    @press = none
    @pressed_for = @choices
    text = summary.text()
    @press = if await Copier.write(text) is :copied { :copied } else { :refused(text) }
  }

  // A task may not hear of a change until after the next press, which it has to leave alone.
  task forget_press {
    run while @choices != @pressed_for

    copy_summary.stop()
    @press = none
  }

  <div class="copy-summary">
    <button class="small light" on.click={copy_summary()}>
      <Icon name={icons.clipboard_copy}/>"Copy summary"
    </button>
    <p role="status">
      match @press {
        some(:copied) => "Copied."
        some(:refused(_)) => "Couldn't copy. Select the text below."
        none => ""
      }
    </p>
    if @press is some(:refused(text)) {
      <textarea aria-label="Summary" readonly rows="8" value={text}></textarea>
    }
  </div>
}
