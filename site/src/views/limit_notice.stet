// A full field takes no more, and cuts a paste short, so this says why.
import /site/src/rules/party { longest_message }

pub view LimitNotice(message: Str) {
  // The browser counts a character such as an emoji twice.
  if message.char_list().sum(letter => if letter > '\u{ffff}' { 2 } else { 1 }) >= longest_message {
    <small class="warning" role="status">
      "A whisper holds at most {longest_message} characters."
    </small>
  }
}
