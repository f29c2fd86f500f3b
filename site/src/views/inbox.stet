// Opens the link that the page was given, or says why it won't.
import icons { Icon }
import router
import ../navigation
import ../rules/link { link_prefix, read_link }
import ../rules/puzzle { Refusal }

var refusal: Refusal? = none

task open_link {
  restart on router.fragment()

  text = router.fragment()
  if not text.starts_with(link_prefix) { return }

  // Otherwise each reload would come back to this lizard, even once it had been deleted.
  router.replace("?")
  puzzle = read_link(text) catch reason {
    @refusal = reason
    return
  }

  @refusal = none
  navigation.receive(puzzle)
}

pub view RefusedLink() {
  reason = @refusal else return

  <div class="alert danger refusal" role="alert">
    <p><b>"That link wasn't opened. "</b> {reason.words()}</p>
    <button class="ghost icon small" aria-label="Dismiss" on.click={@refusal = none}>
      <Icon name={icons.x}/>
    </button>
  </div>
}
