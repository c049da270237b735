// Says that the page is showing a what-if, wherever the reader has scrolled to.
import ../selection
import ../words { remedies_name }

pub view WhatIfNotice() {
  <div class="what-if-notice" role="status">
    <p>
      <strong>"A what-if, and not what happened. "</strong>
      <span class="names">{remedies_name(selection.remedies)}</span>
    </p>
    <button class="small" on.click={selection.drop_remedies()}>"Back to as it ran"</button>
  </div>
}
