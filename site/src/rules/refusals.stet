// Why a change to the register wasn't made, and how the clerk is told.
import ./words

// `gone`, `changed` and `overtaken` mean that another tab got to the thing first.
pub type Refusal =
  | gone
  | changed
  | overtaken
  | issued
  | has_permits
  | past_the_end(length: Int)
  | too_short(needed: Int)
  | name_taken
  | out_of_ids

pub fn Refusal.message(self) -> Text {
  match self {
    :gone => "That has been deleted in another tab."
    :changed => "That has been changed in another tab. Cancel, and open it again to see how."
    :overtaken => "Another tab has changed that work, so nothing was done. Check it, and try again."
    :issued => "That job's permit is issued. Withdraw it to move, edit, mark or delete the job."
    :has_permits => "That street has issued permits. Withdraw them to delete it."
    :past_the_end(length) => "The street is only {words.metres(length)} long."
    :too_short(needed) => "The street has works as far as {words.metres(needed)}."
    :name_taken => "There's already a street with that name."
    :out_of_ids => "This plan has used up its numbers, so nothing can be added to it."
  }
}
