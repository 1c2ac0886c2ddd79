// Brings other games to the table, from an example or a link, and makes links to this one.
import browser
import codec
import json
import router
import widgets/toasts
import /site/src/rules/samples { Sample }
import ./game { Game }
import ./playback
import ./replacing

// The game is in the link's fragment, which a browser never sends to a server.
pub action copy_link() {
  skip if running

  (address, _) = router.url.cut('#')
  link = "{window.origin}{address}#{codec.base64_url(json.encode(game.whole))}"
  if await Clipboard.write(link) {
    toasts.show("Copied a link to this game.", kind: :success)
  } else {
    toasts.show("This browser wouldn't copy the link.", kind: :error)
  }
}

task open_link {
  restart on router.fragment()

  fragment = router.fragment()
  if fragment.is_empty() { return }
  if game_in(fragment) is some(shared) {
    // A change of address declines any open question, so let this one finish before asking.
    _ = await Window.next_frame()
    await open(shared)
  } else {
    toasts.show("That link is damaged, so its game couldn't be opened.", kind: :error)
  }

  // Otherwise a reload would open the link again, over any changes since.
  if Href.on_this_site(router.url.cut('#').0) is some(address) { router.replace(address) }
}

fn game_in(fragment: Str) -> Game? {
  bytes = try codec.from_base64(fragment)
  json.try_decode<Game>(try bytes.utf8())
}

pub action open_sample(sample: Sample) {
  skip if running

  await open(Game(sample.party(), scoring: game.scoring))
}

fn open(next: Game) {
  if await replacing.offer(next) { playback.visit(0) }
}
