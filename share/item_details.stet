// What a seller says about an item. A form shows the message that follows each `where`.

pub table Category | label: Str {
  kids             | "Toys & baby"
  clothes          | "Clothes"
  books            | "Books"
  games            | "Games & hobbies"
  home             | "Home & kitchen"
  garden           | "Plants & garden"
  sport            | "Sport"
  gadgets          | "Gadgets"
  other            | "Other"
}

pub type Title = Text
  where not it.is_blank() and it.char_count() <= 60, "Say what it is, in up to 60 characters."

pub type Description = Text where it.char_count() <= 600, "Keep the description to 600 characters."

pub type Amount = Decimal(2)

// The limit is high because some currencies have small units.
pub type Price = Amount where 0 <= it <= 100_000, "Enter a price from 0 to 100,000."

pub data ItemDetails {
  title: Title,
  price: Price,
  category: Category = :other,
  description: Description = "",
}
