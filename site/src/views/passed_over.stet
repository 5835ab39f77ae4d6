// A line that wasn't read may stand for any file, so it casts doubt on a list of what's left out.
import ../desk
import ../words

pub view PassedOver() {
  if desk.skipped_lines > 0 {
    <p class="passed-over">
      "{words.passed_over(desk.skipped_lines)}, so there may be files that this doesn't know of. "
      "To put that right, mend the listing and paste it in place of this one."
    </p>
  }
}
