// What an organizer chooses for the whole board.

pub type TownName = Text
  where not it.is_blank() and it.char_count() <= 40, "Enter a name of up to 40 characters."

pub type Currency = Text
  where it.size == 3 and it.bytes.all(letter => letter is 'A'..='Z'),
    "Enter three capital letters, such as USD or EUR."

pub data TownSettings { name: TownName, zone: Text, currency: Currency, is_invitation_only: Bool }
