// How a random service reads numbers, dates and flags. It panics at any other spelling.

import random { Rng }
import time

import searchfilter { DecimalPlaces }

import ./model { Holding, pick }

// Each part of a date has a fixed width, and starts where its letters do in the layout.
pub table DateOrder | pattern: Str        | layout: Str {
  iso               | "$year-$month-$day" | "YYYY-MM-DD"
  european          | "$day.$month.$year" | "DD.MM.YYYY"
  american          | "$month/$day/$year" | "MM/DD/YYYY"
  compact           | "$year$month$day"   | "YYYYMMDD"
}

pub data Notation { places: DecimalPlaces, date_order: DateOrder, yes: Text, no: Text }

pub fn random_notation(edit rng: Rng) -> Notation {
  (yes, no) = pick<(Text, Text)>(edit rng, [("true", "false"), ("Y", "N"), ("0", "1")])
  places = pick<DecimalPlaces>(edit rng, [0, 0, 1, 2, 19])
  Notation { places, date_order: pick(edit rng, DateOrder.all), yes, no }
}

pub fn Notation.read(self, holds: Holding, text: Str) -> Int {
  match holds {
    :counts => read_decimal(text, @places)
    :days => read_day(text, @date_order.layout)
    :flags => {
      expect text == @yes or text == @no
      Int(text == @yes)
    }
    :words => panic("a word isn't a number")
  }
}

fn read_decimal(text: Str, places: Int) -> Int {
  (whole, fraction) = text.cut('.')
  expect whole.to_int() is not none
    and fraction?.size == if places == 0 { none } else { some(places) }
  "{whole}{fraction else ""}".to_int() else panic("that isn't a number")
}

fn read_day(text: Str, layout: Str) -> Int {
  expect text.size == layout.size
  for at, byte in layout.bytes {
    expect if byte.is_letter() { text[at].is_digit() } else { text[at] == byte }
  }

  date =
    time.Date.of(part(text, layout, "YYYY"), part(text, layout, "MM"), part(text, layout, "DD"))
  (date else panic("that isn't a date")).day_number()
}

fn part(text: Str, layout: Str, letters: Str) -> Int {
  start = layout.cut_text(letters).0.size
  text[start..start + letters.size].to_int() else panic("those aren't digits")
}
