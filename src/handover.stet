// What's saved about one buyer's wish for one item. A buyer who proposes another time reuses it.
import server/private_rows { Private }
import server/store
import ../share/item_details { ItemDetails }
import ../share/schedule { Meeting }
import ../share/town_settings { Currency }

pub type Side = buyer | seller
pub type Stage = proposed | confirmed | completed | declined | called_off(by: Side)

// These are as the buyer saw them, so no later change can alter what they'll pay. Terms that an
// earlier release saved have no `currency`, so read it with `State.currency_of`.
pub data Terms { details: ItemDetails, meeting: Meeting, currency: Currency? = none }

pub type MessageText = Text
  where not it.is_blank() and it.char_count() <= 300, "Write a message of up to 300 characters."

pub data Message { by: Side, text: MessageText, sent_at: Moment }

// Another time or spot, which one of the two has chosen and the other has yet to answer.
pub data Suggestion { by: Side, meeting: Meeting }

// Who declined a handover or called it off, and when. One that an earlier release ended has none.
pub data Ending { by: Side, at: Moment, was_confirmed: Bool }

pub data Handover {
  item_id: Text,
  buyer_id: Text,
  seller_id: Text,
  terms: Terms,
  stage: Stage = :proposed,
  proposal_count: Int = 1,
  messages: List<Message> = [],
  suggestion: Suggestion? = none,
  suggestions_by_buyer: Int = 0,
  suggestions_by_seller: Int = 0,
  move_count: Int = 0,  // how many suggestions have been accepted
  ending: Ending? = none,
  undos_by_buyer: Int = 0,
  undos_by_seller: Int = 0,
}
  where buyer_id != seller_id
    and (suggestion is none or stage is :proposed | :confirmed)
    and (ending is none or stage is :declined | :called_off(_))

// Each change of stage ends the suggestion that was waiting, and the chance to undo an earlier one.
pub fn Handover.at_stage(self, stage: Stage) -> Handover {
  Handover { ..self, stage, suggestion: none, ending: none }
}

pub fn Handover.ended(self, stage: Stage, by: Side, at: Moment) -> Handover {
  Handover { ..@at_stage(stage), ending: Ending { by, at, was_confirmed: @stage is :confirmed } }
}

pub fn Handover.at_meeting(self, meeting: Meeting) -> Handover {
  Handover { ..self, terms: Terms { ..@terms, meeting } }
}

pub fn Handover.suggestions_by(self, side: Side) -> edit Int {
  if side is :buyer { return @suggestions_by_buyer }
  @suggestions_by_seller
}

pub fn Handover.undos_by(self, side: Side) -> edit Int {
  if side is :buyer { return @undos_by_buyer }
  @undos_by_seller
}

pub fn Handover.suggestion_count(self) -> Int { @suggestions_by_buyer + @suggestions_by_seller }

pub fn Handover.undo_count(self) -> Int { @undos_by_buyer + @undos_by_seller }

pub fn Handover.involves(self, user_id: Str) -> Bool {
  user_id == @buyer_id or user_id == @seller_id
}

pub fn Handover.other_than(self, user_id: Str) -> Text {
  if user_id == @buyer_id { @seller_id } else { @buyer_id }
}

pub data HandoverIndexes {
  person: store.Index<Text>,
  item_and_buyer: store.Index<(Text, Text)>,
  promised_item: store.Index<Text>,  // This includes the items that have been sold.
  sold_item: store.Index<Text>,
}

pub HandoverIndexes is store.Indexes<Text, Private<Handover>> {
  fn add_keys(edit self, _id: Text, stored: Private<Handover>) {
    Handover { item_id, buyer_id, seller_id, stage, .. } = stored.read_for_index(@person)
    @person.add(buyer_id)
    @person.add(seller_id)
    @item_and_buyer.add_unique((item_id, buyer_id))
    if stage is :confirmed | :completed { @promised_item.add(item_id) }
    if stage is :completed { @sold_item.add(item_id) }
  }
}
