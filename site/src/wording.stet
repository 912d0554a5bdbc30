// How prices and times are written.
import locale
import time { Date }
import ../../share/item_details { Price }
import ../../share/schedule { Meeting, Minute, WallTime, time_at, weekday_name }

pub fn price_text(price: Price, currency: Str) -> Text {
  if price == 0 { return "Free" }
  locale.money(price, currency, decimals: if price.units % 100 == 0 { 0 } else { 2 })
}

pub fn clock_time(minute: Minute) -> Text { locale.time(time_at(minute)) }

// Gives "6 PM" in place of "6:00 PM", but leaves "18:00" as it is.
pub fn hour_text(minute: Minute) -> Text { clock_time(minute).replace(":00 ", " ") }

// Gives "8:20–8:50 AM" in place of "8:20 AM–8:50 AM".
pub fn time_span(from: Minute, to: Minute) -> Text {
  (start, end) = (clock_time(from), clock_time(to))
  (digits, half_of_day) = start.cut(' ')
  if half_of_day == end.cut(' ').1 { "{digits}–{end}" } else { "{start}–{end}" }
}

// An overlap that's under way starts at the next minute.
pub fn overlap_span(overlap: Meeting, now: WallTime) -> Text {
  is_under_way = overlap.date == now.date and overlap.from <= now.minute + 1
  if is_under_way {
    "Now until {clock_time(overlap.to)}"
  } else {
    time_span(overlap.from, overlap.to)
  }
}

// This is always shown beside its `calendar_date`, since "next Friday" means different days to
// different people.
pub fn day_name(date: Date, today: Date) -> Text {
  match time.days_between(today, date) {
    0 => "Today"
    1 => "Tomorrow"
    7..=13 => "Next {weekday_name(date.weekday())}"
    else => weekday_name(date.weekday())
  }
}

pub fn calendar_date(date: Date) -> Text { locale.date(date, :month_and_day) }
