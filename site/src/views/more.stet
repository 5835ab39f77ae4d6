// A long list is shown a part at a time, but all of it can be reached.
pub view More(total: Int, edit most_shown: Int) {
  if total > @most_shown {
    <button type="button" class="link" on.click={@most_shown *= 2}>
      "and {(total - @most_shown).with_commas()} more"
    </button>
  }
}
