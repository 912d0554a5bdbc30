// How prices and times are written.
import locale
import ../../share/item_details { Price }
import ../../share/schedule { Minute, time_at }

pub fn price_text(price: Price, currency: Str) -> Text {
  if price == 0 { return "Free" }
  locale.money(price, currency, decimals: if price.units % 100 == 0 { 0 } else { 2 })
}

pub fn clock_time(minute: Minute) -> Text { locale.time(time_at(minute)) }

// Gives "8:20–8:50 AM" in place of "8:20 AM–8:50 AM".
pub fn time_span(from: Minute, to: Minute) -> Text {
  (start, end) = (clock_time(from), clock_time(to))
  (digits, half_of_day) = start.cut(' ')
  if half_of_day == end.cut(' ').1 { "{digits}–{end}" } else { "{start}–{end}" }
}
