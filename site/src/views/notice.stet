// Tells the player what has started afresh from a damaged save.
import ../damage

table notice_text(are_awards_lost: Bool, is_record_lost: Bool) -> Str {
  true  | true  => "Your awards and your record couldn’t be read, and have started afresh."
  true  | false => "Your awards couldn’t be read, and have started afresh."
  false | _     => "Your record of duels couldn’t be read, and has started afresh."
}

pub view Notice() {
  <div class="notice paper" role="alert">
    <p>{notice_text(damage.lost.has(:career), damage.lost.has(:duels))}</p>
    <button class="small" on.click={damage.dismiss_notice()}>"Dismiss"</button>
  </div>
}
