// A catalog's fields, with every type and presence, and a record that has some of them.

import time

import searchfilter { Field, Record }

pub const title = Field<Text>.new("title", :required)
pub const editor = Field<Text>.new("editor", :optional)
pub const tag = Field<Text>.new("tag", :repeated)
pub const format = Field<Text>.new("format", :required).with_choices(["paper", "audio", "ebook"])
pub const year = Field<Int>.new("year", :required)
pub const pages = Field<Int>.new("pages", :optional)
pub const edition = Field<Int>.new("edition", :repeated)
pub const stars = Field<Int>.new("stars", :required).with_range(1, 5)
pub const added = Field<time.Date>.new("added", :required)
pub const in_stock = Field<Bool>.new("in_stock", :required)

pub fn date(text: Str) -> time.Date { time.Date.parse(text) else panic("that's a date") }

pub fn dune() -> Record {
  var book = Record.new()
  book.add(title, "Dune Messiah")
  book.add(tag, "desert")
  book.add(tag, "politics")
  book.add(year, 1969)
  book.add(edition, 1)
  book.add(edition, 9)
  book.add(added, date("2020-02-29"))
  book.add(in_stock, true)
  book
}
